// Keys that are pressed while a picture is going out. The event loop reads none until the terminal
// has taken it, and by then can't tell an Esc and a later key from Alt and that key. So they're
// read here as they come, and queued.
import screen_io { ScreenIo }
import tasks

// The event loop reads Esc and a key that follows it this soon as Alt and that key.
const alt_gap = 50ms

pub shared port Input = KeyQueue { keep_keys, has_keys, take_keys }

default Input = KeyQueue {}

// `keys` are what the event loop has yet to read. If the last key was Esc, `esc_at` is when it
// came.
pub type KeyQueue { keys: List<u8> = [], esc_at: MonotonicTime? = none }

// Keys that have waited are read together, and an Esc would pass for Alt and swallow the next one.
// So if that came later, a NUL goes between them, which is no key of the game's.
fn KeyQueue.keep_keys(edit self, typed: [u8], now: MonotonicTime) {
  if @esc_at is some(before) and now - before > alt_gap { @keys.push(0) }
  @keys.extend(typed)
  @esc_at = if typed.ends_with("\x1b") { now } else { none }
}

fn KeyQueue.has_keys(self) -> Bool { not @keys.is_empty() }

fn KeyQueue.take_keys(edit self, max_bytes: Size) -> List<u8> {
  later = @keys.split_off(min(max_bytes, @keys.size))
  replace(edit @keys, later)
}

// Sends every key through the queue, which it goes on filling while a picture is drawn.
pub data Listener {}

pub Listener is ScreenIo {
  forward size, palette, is_full_screen, hold, release, write, wait_for_resize, suspend

  fn draw(self, text: Str) -> ScreenIo.draw {
    tasks.cancel_when(() => ScreenIo.draw(text), keep_keys_until_canceled)
  }

  fn read(self, max_bytes: Size) -> ScreenIo.read {
    if not Input.has_keys() {
      outcome = ScreenIo.read(max_bytes)
      :bytes(typed) = outcome else return outcome
      Input.keep_keys(typed, Clock.monotonic())
    }

    :bytes(Input.take_keys(max_bytes))
  }
}

// Reading keys as they come is the only way to learn how far apart they were.
fn keep_keys_until_canceled() {
  loop {
    match ScreenIo.read(4096) {
      :bytes(typed) => Input.keep_keys(typed, Clock.monotonic())
      :closed | :malformed => break
      :canceled | :timed_out => return
    }
  }

  _ = tasks.sleep(forever)  // The end of the input mustn't cancel the picture.
}
