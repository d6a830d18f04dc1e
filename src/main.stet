// mole
//
// Where the Mole Went, a puzzle that fills the terminal.
import cli
import io
import screen_io { ScreenIo }
import terminal
import extra/term_ui as ui
import ./app { App }
import ./levels { Level }
import ./notebook { Notebook }
import ./view

// Retrace the tunnel of a mole that has muddled the layers of a dig.
data Options {
  level: Level = 1,  // start at this level
  seed: u32?,        // play the trenches that this number gives
}

Options is cli.Cli

// Any seed will do, but a short one is easier to pass on.
const random_seeds = 100_000

// How long the program has to finish after a signal such as SIGTERM.
const time_to_stop = 5s

// Takes over the terminal, runs the view until it ends, and then puts the terminal back.
fn run_on_screen(edit app: App) -> ui.Ending {
  (ending, received) = terminal.full_screen(time_to_stop, screen => with ScreenIo = screen.io() {
    ui.run(edit app, (edit draft, edit provider) => with ui.View = edit provider {
      (columns, rows) = screen.size()
      view.show(edit draft, columns, rows)
    })
  })

  // If a signal stopped the program, it exits by that signal once main has returned.
  if received is some(signal) { Signals.exit_with_signal(signal) }
  ending
}

fn main() -> u8 {
  options = cli.read<Options>("mole") catch e { return cli.report(e) }
  var app =
    App.new(options.level, options.seed else u32(Random.below(random_seeds)), Notebook.new())
  ending = run_on_screen(edit app) catch e {
    return io.report(1, "mole: can't use the terminal: {e}")
  }

  match ending {
    :quit => 0
    :interrupted => 130  // as a shell reports Ctrl-C
  }
}
