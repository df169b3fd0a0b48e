// fishladder [--ladder N] [--seed N]
//
// Runs the game on the terminal until the player quits.
import cli
import io
import screen_io { ScreenIo }
import terminal
import extra/term_ui as ui
import ./app { App }
import ./input
import ./ladders
import ./output
import ./view

// Swim a salmon up a fish ladder.
data Options {
  ladder: u32 = 0,  // climb another ladder than the original, which is 0
  seed: u32?,       // run the turbines on the same schedule as before
}

Options is cli.Cli { ladder as "--ladder N", seed as "--seed N" }

// How long the program has to finish after a signal such as SIGTERM.
const time_to_stop = 5s

fn run_view(edit app: App) -> ui.Ending {
  palette = ScreenIo.palette()
  ui.run(
    edit app,
    ui.Options { uses_mouse: false },
    (edit draft, edit provider) => with ui.View = edit provider { view.show(edit draft, palette) },
  )
}

// Takes over the terminal, runs the view until it ends, and then puts the terminal back.
fn run_on_screen(edit app: App) -> ui.Ending {
  (ending, received) = terminal.full_screen(time_to_stop, screen => with ScreenIo = screen.io() {
    with ScreenIo = input.Listener {} {
      with ScreenIo = output.Watcher {} { run_view(edit app) }
    }
  })

  // If a signal stopped the program, it exits by that signal once main has returned.
  if received is some(signal) { Signals.exit_with_signal(signal) }
  ending
}

fn main() -> u8 {
  options = cli.read<Options>("fishladder") catch e { return cli.report(e) }
  var app = App.new(ladders.numbered(options.ladder), options.seed else view.fresh_seed())
  ending = run_on_screen(edit app) catch e {
    return io.report(1, "fishladder: can't use the terminal: {e}")
  }

  match ending {
    :quit => 0
    :interrupted => 130  // as a shell reports Ctrl-C
  }
}
