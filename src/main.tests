// These tests run the real main on a fake terminal. Time is simulated, so waiting takes no time.
import random
import sim
import sockets { FakeSignals }
import system { FakeEnv, FakeLog, FakeStdin, FakeStdout }
import tasks
import unix { FakeTerminal }
import extra/tui
import ./helpers { backgrounds }
import ./player { Player }

with Env = FakeEnv.new(),
  Log = FakeLog.new(),
  Signals = FakeSignals.new(),
  Stdin = FakeStdin { input: [], stays_open: true },
  Stdout, Console = FakeStdout.new(),
  Terminal = FakeTerminal.new(),
  Film = Reel {}

test "q quits, and the terminal is put back" {
  // If the q were lost, the program would rightly keep running.
  run_as_written()
  Stdin.after(1s, "\r")
  Stdin.after(2s, "q")
  Stdin.after(3s, "q")
  expect main() == 0 and Terminal.mode is :normal
  expect Stdout.out.contains("Tailrace")
}

test "Ctrl-C isn't a success" {
  run_as_written()
  Stdin.after(1s, "\x03")
  expect main() == 130
}

test "the terminal is put back after SIGTERM" {
  run_as_written()  // If the signal were lost, the program would rightly keep running.
  Signals.after(1s, :term)
  _ = main()
  expect Terminal.mode is :normal and Signals.exit_signal == :term
}

test "it says so if there's no terminal" {
  Terminal.attached = false
  expect main() == 1 and Log.lines.any(line => line.contains("can't use the terminal"))
}

// The screen, 7.5 seconds into a run.
fn early_frame() -> tui.Frame {
  Stdin.after(1s, "\r")
  Stdin.after(8520ms, "\x03")
  expect main() == 130
  (drawn, _) = Stdout.out.cut_bytes("\x1b[?1049l")  // This puts the shell's screen back.
  var screen = tui.Pane.new(80, 24, 0)
  _ = screen.push(drawn)
  screen.frame(0)
}

fn early_screen() -> Text { early_frame().text() }

fn first_notice() -> Text { early_screen().lines()[1] }

// These seeds first change the turbines after 11, 9.1 and 9.25 seconds.
test "--seed chooses the turbines' schedule" {
  run_as_written()
  (seed, notice) =
    each(("0", "to 180% in 4 s"), ("7", "to 180% in 2 s"), ("4294967295", "to 140% in 2 s"))
  Env.arguments = ["--seed", seed]
  expect first_notice().contains(notice)
}

test "with no --seed, the schedule is drawn at random" {
  run_as_written()
  (seed, notice) = each((0, "to 180% in 4 s"), (7, "to 180% in 2 s"))
  Random.below.answer_next(seed)
  expect first_notice().contains(notice)
}

test "a seed that can't be used is refused before the game starts" {
  Env.arguments = ["--seed", each("-1", "4294967296", "seven")]
  expect main() == 2 and Stdout.out.is_empty()
}

test "Ctrl-C and Q quit from a screen that's too small, and Ctrl-Z doesn't suspend it" {
  run_as_written()
  (key, exit_code) = each(("\x03", 130), ("q", 0))
  Stdin.after(1s, "\r")
  Terminal.after(2s, 60, 20)
  Signals.after(2s, :winch)
  Stdin.after(3s, "\x1a")
  Stdin.after(4s, key)
  expect main() == exit_code and Stdout.out.contains("columns")

  // The shell's screen is put back only at the end.
  expect Stdout.out.utf8_lossy().count("\x1b[?1049l") == 1
}

test "--ladder chooses the pools, and --seed the turbines" {
  run_as_written()
  (ladder, first_pool) = each(
    (List<Text>(), "Tailrace  pool 1 of 8   wall 60 cm   jet 1.1 m/s"),
    (["--ladder", "0"], "Tailrace  pool 1 of 8   wall 60 cm   jet 1.1 m/s"),
    (["--ladder", "12"], "The Churn  pool 1 of 8   wall 60 cm   jet 1.5 m/s"),
    (["--ladder", "13"], "Gravel Bar  pool 1 of 8   wall 60 cm   jet 1.6 m/s"),
    (["--ladder", "4294967295"], "Gauge House  pool 1 of 8   wall 60 cm   jet 1.8 m/s"),
  )
  (seed, notice) = each(("7", "to 180% in 2 s"), ("0", "to 180% in 4 s"))
  Env.arguments = ladder + ["--seed", seed]
  screen = early_screen()
  expect screen.lines()[0].contains(first_pool) and screen.lines()[1].contains(notice)
}

test "a ladder that can't be used is refused in one line" {
  Env.arguments = ["--ladder", each("x", "-1", "4294967296")]
  expect main() == 2 and Stdout.out.is_empty()
  expect Log.lines.size == 1 and Log.lines[0].contains("--ladder")
}

test "with 16 colors, slack water doesn't look like the eddy, the surface run or the air" {
  run_as_written()
  Env.vars["TERM"] = each("xterm", "screen", "linux")
  Env.arguments = ["--seed", "7"]
  rows = early_frame().runs().map(row => backgrounds(row))
  slack = rows[9][6]
  for row in [3, 8, 11] { expect rows[row][29] != slack }
}

// Times here are counted from the Enter that starts the run, so tick 20 comes at one second.
data Stall { from: Duration, to: Duration }

// What the screen showed once the terminal had taken a piece of output.
data Picture { at: Duration, text: Text }

shared port Film = Reel { add, pictures }

type Reel { screen: tui.Pane = tui.Pane.new(80, 24, 0), taken: List<Picture> = [] }

fn Reel.add(edit self, at: Duration, bytes: [u8]) {
  _ = @screen.push(bytes)
  @taken.push(Picture { at, text: @screen.frame(0).text() })
}

fn Reel.pictures(self) -> List<Picture> { @taken }

// A terminal that takes no output during its stalls, which are in order.
type Link { start: MonotonicTime, stalls: List<Stall> }

Link is Stdout {
  forward write, flush

  fn write_unbuffered(self, bytes: [u8], more_ms: Int) -> Stdout.write_unbuffered {
    for stall in @stalls {
      now = Clock.monotonic() - @start
      if stall.from <= now < stall.to and tasks.sleep(stall.to - now) is not :woke {
        return :canceled
      }
    }

    Film.add(Clock.monotonic() - @start, bytes)
    Stdout.write_unbuffered(bytes, more_ms)
  }
}

// Plays ladder 0 with seed 7 until `end`, and returns the pictures from the Enter on.
fn play_through(stalls: List<Stall>, keys: [(Duration, Str)], end: Duration) -> List<Picture> {
  run_as_written()
  sim.set_max_delay(0ms)
  Env.arguments = ["--seed", "7"]
  Stdin.after(1s, "\r")
  for (at, key) in keys { Stdin.after(1s + at, key) }
  Stdin.after(1s + end, "\x03")
  start = Clock.monotonic() + 1s
  expect (with Stdout = Link { start, stalls } { main() }) == 130
  Film.pictures().filter(picture => picture.at >= 0s)
}

fn screen_at(pictures: [Picture], time: Duration) -> Text {
  (pictures.last_where(picture => picture.at <= time) else panic("nothing was drawn")).text
}

// From the first picture that has these words to the first after it that doesn't.
fn time_shown(pictures: [Picture], words: Str) -> Duration {
  first = pictures.find_where(picture => picture.text.contains(words)) else panic("never shown")
  gone = pictures[first..].first_where(picture => not picture.text.contains(words))
  (gone else panic("still shown")).at - pictures[first].at
}

const stall_at_tick_20 = Stall { from: 1010ms, to: 23_010ms }

test "a key that pauses during a stall leaves her where the stall found her" {
  pause = each("p", "q", "\x1b")
  pictures = play_through([stall_at_tick_20], [(3010ms, pause), (24s, "\r")], end: 25s)
  expect screen_at(pictures, 23_900ms).contains("Paused")
  lines = screen_at(pictures, 24s).lines().map(line => "{line.trim()}")
  expect lines[0].ends_with("0:01") and lines[1].ends_with("flow 100%")
  expect lines[22].contains("4,992 eggs")
}

test "after a stall the run goes on from where it was, and its first notice is shown whole" {
  pictures = play_through([stall_at_tick_20], [], end: 33s)
  expect screen_at(pictures, 23_100ms).lines()[0].contains("0:01")
  expect screen_at(pictures, 25_510ms).lines()[0].contains("0:03")
  expect time_shown(pictures, "flow 100%   ▲ SURGE to 180%") == 5s
}

test "a key that's pressed a while after Esc isn't lost, though both wait out a stall" {
  esc_at = each(3s, 1040ms)  // The second is just before the picture that's held up.
  pictures = play_through([stall_at_tick_20], [(esc_at, "\x1b"), (5s, "r")], end: 24s)
  expect screen_at(pictures, 23_900ms).lines()[0].contains("0:00")
}

test "a key that comes right behind an Esc in a stall still does nothing but pause" {
  esc_at = each(3s, 1040ms)
  pictures = play_through([stall_at_tick_20], [(esc_at, "\x1b"), (esc_at + 30ms, " ")], end: 24s)
  expect screen_at(pictures, 23_900ms).contains("Paused")
}

test "a notice that's up during a stall counts down from where it was" {
  pictures = play_through([Stall { from: 4510ms, to: 12_510ms }], [], end: 18s)
  expect screen_at(pictures, 4510ms).contains("SURGE to 180% in 5 s")
  after = screen_at(pictures, 12_600ms)
  expect after.lines()[0].contains("0:04") and after.contains("flow 100%   ▲ SURGE to 180% in 5 s")
  for seconds in 1..=4 { expect time_shown(pictures, "to 180% in {seconds} s") == 1s }
}

// Short stalls that follow each other closely are a slow link.
fn draw_stalls(edit rng: random.Rng) -> List<Stall> {
  var stalls = List<Stall>(), time = 0s
  longest_gap = [2, 100, 1000][rng.below(3)]
  for _ in 0..rng.between(1, 8) {
    from = time + Duration.from_ms(rng.below(longest_gap))
    time = from + Duration.from_ms(rng.between(1, [60, 600, 20_000][rng.below(3)]))
    stalls.push(Stall { from, to: time })
  }

  stalls
}

test "whenever the terminal stalls, it gets every tick's picture, and each for its time" (
  seed: Int,
) {
  set_time_limit(120s)
  var rng = random.new(seed)
  stalls = draw_stalls(edit rng)
  flows_from = stalls[stalls.size - 1].to
  pictures = play_through(stalls, [], end: flows_from + 500ms)
  var model = Player.started(0, 7)  // the same run, with no terminal or clock
  for picture in pictures {
    expect picture.text == model.screen()
    model.app.tick()
  }

  // A picture that was held up for a tick or more isn't cut short to catch up. Without a stall,
  // the next comes a tick later.
  for tick in 1..pictures.size - 1 {
    (before, at, next) = (pictures[tick - 1].at, pictures[tick].at, pictures[tick + 1].at)
    if at - before >= 150ms { expect next - at >= 50ms }
    if before > flows_from { expect next - at == 50ms }
  }

  expect pictures.count(picture => picture.at > flows_from) >= 8
}

// The last two are Alt and a key.
const some_keys: List<Text> = [
  "\x1b", "\x1b", "p", "\r", "r", "g", "z", "f", " ", "\x1b[D", "\x1bp", "\x1br",
]

test "keys that wait out a stall do just what they'd have done one by one" (seed: Int) {
  set_time_limit(120s)
  var rng = random.new(seed)
  var model = Player.started(0, 7)
  var keys = List<(Duration, Str)>()
  var time = 100ms
  model.app.tick()  // The stall holds up this tick's picture.
  for _ in 0..rng.between(1, 8) {
    key = some_keys[rng.below(some_keys.size)]
    keys.push((time, key))
    time += Duration.from_ms(rng.between(60, 400))
    model.press(key)
  }

  keys.push((time, "x"))  // This does nothing, but a last Esc would be read a little late.
  pictures = play_through([Stall { from: 10ms, to: 4s }], keys, end: 4100ms)
  expect screen_at(pictures, 4s) == model.screen()
}
