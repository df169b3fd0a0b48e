// What the screen shows, and what each key does.
import extra/term_ui as ui
import extra/tui { Frame, Key, Run }
import ./app { App }
import ./climb { Command }
import ./gauges
import ./report
import ./scene
import ./station

const min_columns = 80
const min_rows = 24
const tick_time = 1s / station.ticks_per_second

const controls: List<(Key, Command)> = [
  (:right, :steer(:upstream)),
  (:left, :steer(:downstream)),
  (:up, :steer(:up)),
  (:down, :steer(:down)),
  (:char('d'), :steer(:upstream)),
  (:char('a'), :steer(:downstream)),
  (:char('w'), :steer(:up)),
  (:char('s'), :steer(:down)),
  (:char('f'), :burst(:sprint)),
  (:char(' '), :burst(:leap)),
]

// This runs again after every key or timer, so change the state only inside a handler, such as
// `if ui.is_pressed(…)` or `if ui.every(…)`.
pub fn show(edit app: App) {
  ui.with_size((columns, rows) => {
    // Time stands still on a screen that could hide an announcement.
    if columns < min_columns or rows < min_rows {
      ui.text("Paused. This game needs {min_columns} columns and {min_rows} rows. Press q to quit.")
    } else if app.climb.ending() is not none {
      page(report.size, (edit frame) => report.draw(edit frame, app.climb))
      line(gauges.keys_row([("Q", "quit")]))
    } else {
      play(edit app)
    }
  })

  if ui.is_pressed(:char('q')) { ui.quit() }
}

fn play(edit app: App) {
  for (key, command) in controls {
    if ui.is_pressed(key) { app.obey(command) }
  }

  if ui.every("tick", tick_time) { app.tick() }

  line(gauges.place_row(app.climb))
  line(gauges.station_row(app.climb.station, app.climb.ticks))
  ui.canvas((edit frame) => scene.draw(edit frame, app.climb, app.camera))
  line(gauges.body_row(app.climb))
  line(gauges.keys_row([("←↑↓→", "swim"), ("Space", "leap"), ("F", "sprint"), ("Q", "quit")]))
}

// Draws something of a fixed size in the middle of the screen.
fn page(size: (Int, Int), draw: fn(edit Frame)) {
  ui.canvas((edit frame) => {
    var inner = Frame.new(size)
    draw(edit inner)
    frame.put_frame(
      max(frame.columns - inner.columns, 0) / 2,
      max(frame.rows - inner.rows, 0) / 2,
      inner,
    )
  })
}

fn line(take runs: List<Run>) { ui.styled_text(runs, wraps: false) }
