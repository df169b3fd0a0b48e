// The game's clock, which moves a run on in real time.
import extra/term_ui as ui
import ./app { App }
import ./output { Output }
import ./station

const tick_time = 1s / station.ticks_per_second

// Runs a tick whenever one is due, unless the terminal has yet to take the last picture. The timer
// lasts only while the view keeps calling this, so it starts afresh after a pause.
pub fn keep(edit app: App) {
  if ui.every(timer_name(app), tick_time) and not Output.is_waiting() { app.tick() }
}

// The way to restart a timer is to give it a new name. This one changes at the end of each skip and
// each stall, so that the tick that's then on the screen stays there as long as any other.
fn timer_name(app: App) -> Text {
  "tick after skip to {app.skipped_to} and stall {Output.stall_count()}"
}
