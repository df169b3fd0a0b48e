// These tests run the real main on a fake terminal. Time is simulated, so waiting takes no time.
import sockets { FakeSignals }
import system { FakeEnv, FakeLog, FakeStdin, FakeStdout }
import unix { FakeTerminal }
import extra/tui

with Env = FakeEnv.new(),
  Log = FakeLog.new(),
  Signals = FakeSignals.new(),
  Stdin = FakeStdin { input: [], stays_open: true },
  Stdout, Console = FakeStdout.new(),
  Terminal = FakeTerminal.new()

test "q quits, and the terminal is put back" {
  // If the q were lost, the program would rightly keep running.
  run_as_written()
  Stdin.after(1s, "\r")
  Stdin.after(2s, "q")
  Stdin.after(3s, "q")
  expect main() == 0 and Terminal.mode is :normal
  expect Stdout.out.contains("Tailrace")
}

test "Ctrl-C isn't a success" {
  run_as_written()
  Stdin.after(1s, "\x03")
  expect main() == 130
}

test "the terminal is put back after SIGTERM" {
  run_as_written()  // If the signal were lost, the program would rightly keep running.
  Signals.after(1s, :term)
  _ = main()
  expect Terminal.mode is :normal and Signals.exit_signal == :term
}

test "it says so if there's no terminal" {
  Terminal.attached = false
  expect main() == 1 and Log.lines.any(line => line.contains("can't use the terminal"))
}

// The screen, 7.5 seconds into a run.
fn early_screen() -> Text {
  Stdin.after(1s, "\r")
  Stdin.after(8520ms, "\x03")
  expect main() == 130
  (drawn, _) = Stdout.out.cut_bytes("\x1b[?1049l")  // This puts the shell's screen back.
  var screen = tui.Pane.new(80, 24, 0)
  _ = screen.push(drawn)
  screen.frame(0).text()
}

fn first_notice() -> Text { early_screen().lines()[1] }

// These seeds first change the turbines after 11, 9.1 and 9.25 seconds.
test "--seed chooses the turbines' schedule" {
  run_as_written()
  (seed, notice) =
    each(("0", "to 180% in 4 s"), ("7", "to 180% in 2 s"), ("4294967295", "to 140% in 2 s"))
  Env.arguments = ["--seed", seed]
  expect first_notice().contains(notice)
}

test "with no --seed, the schedule is drawn at random" {
  run_as_written()
  (seed, notice) = each((0, "to 180% in 4 s"), (7, "to 180% in 2 s"))
  Random.below.answer_next(seed)
  expect first_notice().contains(notice)
}

test "a seed that can't be used is refused before the game starts" {
  Env.arguments = ["--seed", each("-1", "4294967296", "seven")]
  expect main() == 2 and Stdout.out.is_empty()
}

test "Ctrl-C and Q quit from a screen that's too small, and Ctrl-Z doesn't suspend it" {
  run_as_written()
  (key, exit_code) = each(("\x03", 130), ("q", 0))
  Stdin.after(1s, "\r")
  Terminal.after(2s, 60, 20)
  Signals.after(2s, :winch)
  Stdin.after(3s, "\x1a")
  Stdin.after(4s, key)
  expect main() == exit_code and Stdout.out.contains("columns")

  // The shell's screen is put back only at the end.
  expect Stdout.out.utf8_lossy().count("\x1b[?1049l") == 1
}

test "--ladder chooses the pools, and --seed the turbines" {
  run_as_written()
  (ladder, first_pool) = each(
    (List<Text>(), "Tailrace  pool 1 of 8   wall 60 cm   jet 1.1 m/s"),
    (["--ladder", "0"], "Tailrace  pool 1 of 8   wall 60 cm   jet 1.1 m/s"),
    (["--ladder", "12"], "The Churn  pool 1 of 8   wall 60 cm   jet 1.5 m/s"),
    (["--ladder", "13"], "Gravel Bar  pool 1 of 8   wall 60 cm   jet 1.6 m/s"),
    (["--ladder", "4294967295"], "Gauge House  pool 1 of 8   wall 60 cm   jet 1.8 m/s"),
  )
  (seed, notice) = each(("7", "to 180% in 2 s"), ("0", "to 180% in 4 s"))
  Env.arguments = ladder + ["--seed", seed]
  screen = early_screen()
  expect screen.lines()[0].contains(first_pool) and screen.lines()[1].contains(notice)
}

test "a ladder that can't be used is refused in one line" {
  Env.arguments = ["--ladder", each("x", "-1", "4294967296")]
  expect main() == 2 and Stdout.out.is_empty()
  expect Log.lines.size == 1 and Log.lines[0].contains("--ladder")
}
