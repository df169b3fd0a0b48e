// Whether the terminal is taking what's drawn. While it isn't, the event loop goes on running its
// timers, and reads no keys.
import screen_io { ScreenIo }
import tasks
import ./station

// A picture that takes this long to go out has missed its tick.
const shortest_stall = 1s / station.ticks_per_second

// The event loop reads Esc and a key that follows it this soon as Alt and that key.
const alt_gap = 50ms

pub shared port Output = Progress {
  start_picture,
  end_picture,
  is_waiting,
  stall_count,
  keep_keys,
  has_keys,
  take_keys,
}

default Output = Progress {}

// `keys` are what the event loop has yet to read. If the last key was Esc, `esc_at` is when it
// came.
pub type Progress {
  is_sending: Bool = false,
  stalls: Size = 0,
  keys: List<u8> = [],
  esc_at: MonotonicTime? = none,
}

fn Progress.start_picture(edit self) { @is_sending = true }

fn Progress.end_picture(edit self, time_taken: Duration) {
  @is_sending = false
  if time_taken >= shortest_stall { @stalls += 1 }
}

// Whether the terminal has yet to take the last picture.
fn Progress.is_waiting(self) -> Bool { @is_sending }

// How many stalls have ended. Its only use is that pace.stet restarts its timer when this changes.
fn Progress.stall_count(self) -> Size { @stalls }

// Keys that have waited are read together, and an Esc would pass for Alt and swallow the next one.
// So if that came later, a NUL goes between them, which is no key of the game's.
fn Progress.keep_keys(edit self, typed: [u8], now: MonotonicTime) {
  if @esc_at is some(before) and now - before > alt_gap { @keys.push(0) }
  @keys.extend(typed)
  @esc_at = if typed.ends_with("\x1b") { now } else { none }
}

fn Progress.has_keys(self) -> Bool { not @keys.is_empty() }

fn Progress.take_keys(edit self, max_bytes: Size) -> List<u8> {
  later = @keys.split_off(min(max_bytes, @keys.size))
  replace(edit @keys, later)
}

// Passes everything on to the screen, and tells Output how each picture fares.
pub data Watcher {}

pub Watcher is ScreenIo {
  forward size, palette, is_full_screen, hold, release, write, wait_for_resize, suspend

  fn draw(self, text: Str) -> ScreenIo.draw {
    started = Clock.monotonic()
    Output.start_picture()
    outcome = tasks.cancel_when(() => ScreenIo.draw(text), keep_keys_until_canceled)
    Output.end_picture(Clock.monotonic() - started)
    outcome
  }

  fn read(self, max_bytes: Size) -> ScreenIo.read {
    if not Output.has_keys() {
      outcome = ScreenIo.read(max_bytes)
      :bytes(typed) = outcome else return outcome
      Output.keep_keys(typed, Clock.monotonic())
    }

    :bytes(Output.take_keys(max_bytes))
  }
}

// Reading keys as they come is the only way to learn how far apart they were.
fn keep_keys_until_canceled() {
  loop {
    match ScreenIo.read(4096) {
      :bytes(typed) => Output.keep_keys(typed, Clock.monotonic())
      :closed | :malformed => break
      :canceled | :timed_out => return
    }
  }

  _ = tasks.sleep(forever)  // The end of the input mustn't cancel the picture.
}
