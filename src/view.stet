// What the screen shows, and what each key does.
import extra/term_ui as ui
import extra/tui { Key }
import ./app { App }
import ./climb { Command }
import ./scene
import ./station

const tick_time = 1s / station.ticks_per_second

const controls: List<(Key, Command)> = [
  (:right, :steer(:upstream)),
  (:left, :steer(:downstream)),
  (:up, :steer(:up)),
  (:down, :steer(:down)),
  (:char('d'), :steer(:upstream)),
  (:char('a'), :steer(:downstream)),
  (:char('w'), :steer(:up)),
  (:char('s'), :steer(:down)),
  (:char('f'), :burst(:sprint)),
  (:char(' '), :burst(:leap)),
]

// This runs again after every key or timer, so change the state only inside a handler, such as
// `if ui.is_pressed(…)` or `if ui.every(…)`.
pub fn show(edit app: App) {
  for (key, command) in controls {
    if ui.is_pressed(key) { app.obey(command) }
  }

  if ui.every("tick", tick_time) { app.tick() }
  if ui.is_pressed(:char('q')) { ui.quit() }
  ui.canvas((edit frame) => scene.draw(edit frame, app.climb, app.camera))
}
