// mole
//
// Where the Mole Went, a puzzle that fills the terminal.
import cli
import io
import screen_io { ScreenIo }
import settings
import terminal
import extra/term_ui as ui
import ./app { App }
import ./levels { Level }
import ./notebook { Notebook }
import ./notebook_file { NotebookFile, OpenError }
import ./play
import ./view

// Retrace the tunnel of a mole that has muddled the layers of a dig.
data Options {
  level: Level?,        // start at this level
  seed: u32?,           // play the trenches that this number gives
  notebook: cli.File?,  // keep the notebook here, and not in ~/.mole-notebook
}

Options is cli.Cli { notebook as "--notebook FILE" }

// Any seed will do, but a short one is easier to pass on.
const random_seeds = 100_000

// How long the program has to finish after a signal such as SIGTERM.
const time_to_stop = 5s

const save_retry_period = 1s

// The passes run in a task of their own, so they can reach the file only through a port. A port's
// methods can't wait for the disk, so each save borrows the file.
shared port Desk = Drawer { lend, put_back }

type Drawer { file: NotebookFile? }

fn Drawer.lend(edit self) -> NotebookFile? { @file.take() }

fn Drawer.put_back(edit self, take file: NotebookFile) { @file = file }

// Returns false if the notebook isn't saved.
fn save(notebook: Notebook) -> Bool {
  var file = Desk.lend() else return false
  is_saved = file.save(notebook)
  Desk.put_back(file)
  is_saved
}

fn save_or_warn(notebook: Notebook) {
  if save(notebook) { return }
  view.warn_not_saved()

  // Each pass tries the save again, and this makes one when no key is pressed.
  _ = ui.every("save again", save_retry_period)
}

// Returns false if the next game won't find this notebook.
fn finish(notebook: Notebook) -> Bool {
  file = Desk.lend() else return false
  file.finish(notebook)
}

// Takes over the terminal, runs the game until it ends, and then puts the terminal back.
fn run_on_screen(edit app: App) -> ui.Ending {
  (ending, received) = terminal.full_screen(time_to_stop, screen => with ScreenIo = screen.io() {
    ui.run(edit app, (edit draft, edit provider) => with ui.View = edit provider {
      (columns, rows) = screen.size()
      play.run_pass(edit draft, columns, rows)

      // Nothing is painted until this returns, so the screen is never ahead of the file.
      save_or_warn(draft.notebook)
    })
  })

  if not finish(app.notebook) { Log.line("mole: the notebook wasn't saved") }

  // If a signal stopped the program, it exits by that signal once main has returned.
  if received is some(signal) { Signals.exit_with_signal(signal) }
  ending
}

fn describe(error: OpenError) -> Text {
  match error {
    :unreadable(reason) => "can't be read: {reason}"
    :not_made(reason) => "can't be made: {reason}"
    :in_use => "is in use by another game"
    :refused(:damaged) => "is damaged"
    :refused(:not_a_notebook) => "isn't a notebook"
  }
}

fn main() -> u8 {
  options = cli.read<Options>("mole") catch e { return cli.report(e) }
  path = options.notebook?.path()
    else (settings.path("HOME/.mole-notebook") catch e { return io.report(1, "mole: {e}") })
    else return io.report(1, "mole: there's no home folder, so name a notebook with --notebook")
  file = NotebookFile.open(path, if_missing: Notebook.new()) catch e {
    io.print_error("mole: {path.display()} {describe(e)}")
    return 1
  }

  var app = App.start(options.level, options.seed, u32(Random.below(random_seeds)), file.saved())
  ending = with Desk = Drawer { file } {
    run_on_screen(edit app) catch e { return io.report(1, "mole: can't use the terminal: {e}") }
  }

  match ending {
    :quit => 0
    :interrupted => 130  // as a shell reports Ctrl-C
  }
}
