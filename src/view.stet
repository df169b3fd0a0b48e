// What the screen shows, and what each key does.
import extra/term_ui as ui
import extra/tui { Key, Run }
import ./app { App }
import ./climb { Command }
import ./gauges
import ./scene
import ./station

const min_columns = 80
const min_rows = 24
const tick_time = 1s / station.ticks_per_second

const controls: List<(Key, Command)> = [
  (:right, :steer(:upstream)),
  (:left, :steer(:downstream)),
  (:up, :steer(:up)),
  (:down, :steer(:down)),
  (:char('d'), :steer(:upstream)),
  (:char('a'), :steer(:downstream)),
  (:char('w'), :steer(:up)),
  (:char('s'), :steer(:down)),
  (:char('f'), :burst(:sprint)),
  (:char(' '), :burst(:leap)),
]

// This runs again after every key or timer, so change the state only inside a handler, such as
// `if ui.is_pressed(…)` or `if ui.every(…)`.
pub fn show(edit app: App) {
  ui.with_size((columns, rows) => {
    // Time stands still on a screen that could hide an announcement.
    if columns < min_columns or rows < min_rows {
      ui.text("Paused. This game needs {min_columns} columns and {min_rows} rows. Press q to quit.")
    } else {
      play(edit app)
    }
  })

  if ui.is_pressed(:char('q')) { ui.quit() }
}

fn play(edit app: App) {
  for (key, command) in controls {
    if ui.is_pressed(key) { app.obey(command) }
  }

  if ui.every("tick", tick_time) { app.tick() }

  line(gauges.place_row(app.climb))
  line(gauges.station_row(app.climb.station, app.climb.ticks))
  ui.canvas((edit frame) => scene.draw(edit frame, app.climb, app.camera))
  line(gauges.body_row(app.climb))
  line(gauges.keys_row([("←↑↓→", "swim"), ("Space", "leap"), ("F", "sprint"), ("Q", "quit")]))
}

fn line(take runs: List<Run>) { ui.styled_text(runs, wraps: false) }
