// Types into the built program, PROGRAM, on a terminal of its own, and checks what it draws.
//
// It starts a run, swims a stroke, sits through a real stall, pauses and quits. Keep it to what
// needs a real terminal, and test the rest with the Player in src/player.tests.
import exec
import net
import settings
import tasks
import extra/tui

// Plays some of the program's output on `screen`, which is a terminal emulator.
fn read_more(terminal: net.Conn, edit screen: tui.Pane, wanted: Str) {
  output = tasks.limit_waits(10s, () => terminal.next()) catch _ { none }
  _ = screen.push(output else panic("it didn't show {wanted}, but {screen.frame(0).text()}"))
}

fn wait_for(terminal: net.Conn, edit screen: tui.Pane, text: Str) {
  while not screen.frame(0).text().contains(text) { read_more(terminal, edit screen, text) }
}

// The seconds on the run's clock, in its first minute.
fn wait_for_clock(terminal: net.Conn, edit screen: tui.Pane) -> Int {
  loop {
    text = screen.frame(0).text()
    if text.cut_text(" 0:").1?.first_bytes(2).to_int() is some(seconds) { return seconds }
    read_more(terminal, edit screen, "the clock")
  }
}

fn main() {
  program = settings.program("PROGRAM") else panic("PROGRAM isn't set")
  options = exec.Start {
    input: :terminal,
    output: :terminal,
    rows: 24,
    columns: 80,
    input_permit: exec.any_input(),
  }

  :started(child) = exec.start(program, options) else panic("it didn't start")
  terminal = Exec.stream(child, :input) else panic("it has no terminal")
  var screen = tui.Pane.new(80, 24, 0)
  wait_for(terminal, edit screen, "UP THE FISH LADDER")
  terminal.add("\r".bytes)
  wait_for(terminal, edit screen, "Tailrace")
  terminal.add("a".bytes)
  wait_for(terminal, edit screen, "<°)>")

  // The terminal's buffer soon fills while nothing reads it, and then the run has to stand still.
  before = wait_for_clock(terminal, edit screen)
  _ = tasks.sleep(8s)
  terminal.add("p".bytes)
  wait_for(terminal, edit screen, "Paused")
  terminal.add("\r".bytes)
  gained = wait_for_clock(terminal, edit screen) - before
  if gained > 3 {
    panic("the run went on for {gained} s while its output was held up")
  }

  terminal.add("p".bytes)
  wait_for(terminal, edit screen, "Paused")
  terminal.add("q".bytes)

  // Read to the end, since it can't end while the terminal's buffer is full.
  while tasks.limit_waits(10s, () => terminal.next()) is not none {}
  if not exec.wait_for_end(child) is :exited(0) { panic("it didn't end cleanly") }
}
