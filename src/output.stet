// Whether the terminal is taking what's drawn. While it isn't, which is a stall, the event loop
// goes on running its timers. So pace.stet asks here before each tick.
import screen_io { ScreenIo }
import ./station

// A picture that takes this long to go out has missed its tick.
const shortest_stall = 1s / station.ticks_per_second

pub shared port Output = Progress { start_picture, end_picture, is_waiting, stall_count }

default Output = Progress {}

pub type Progress { is_sending: Bool = false, stalls: Size = 0 }

fn Progress.start_picture(edit self) { @is_sending = true }

fn Progress.end_picture(edit self, time_taken: Duration) {
  @is_sending = false
  if time_taken >= shortest_stall { @stalls += 1 }
}

// Whether the terminal has yet to take the last picture.
fn Progress.is_waiting(self) -> Bool { @is_sending }

// How many stalls have ended. Its only use is that pace.stet restarts its timer when this changes.
fn Progress.stall_count(self) -> Size { @stalls }

// Passes everything on to the screen, and tells Output when each picture starts and ends.
pub data Watcher {}

pub Watcher is ScreenIo {
  forward size, palette, is_full_screen, hold, release, write, read, wait_for_resize, suspend

  fn draw(self, text: Str) -> ScreenIo.draw {
    started = Clock.monotonic()
    Output.start_picture()
    outcome = ScreenIo.draw(text)
    Output.end_picture(Clock.monotonic() - started)
    outcome
  }
}
