// Plays whole games, each a process with a terminal of its own, inside `scenarios.run`.
import server/scenarios { HostProcess, becomes_true, power_loss, start_command }
import ./terminal_output { frame_of }

// Returns at once, before the game has drawn anything. With no size, the terminal is 80 by 24.
pub fn launch(options: Str = "", notebook: Str = "book", size: (Int, Int)? = none) -> HostProcess {
  game = start_command("--notebook {notebook} {options}", has_terminal: true)
  if size is some((columns, rows)) { game.resize(columns, rows) }
  game
}

// Launches a game, and waits for its trench.
pub fn start_game(options: Str = "", notebook: Str = "book") -> HostProcess {
  game = launch(options, notebook)
  wait_for(game, "Pieces")
  game
}

pub fn screen(game: HostProcess) -> Text { frame_of(game.terminal_output().bytes).text() }

pub fn wait_for(game: HostProcess, text: Str) {
  expect becomes_true(1s, () => screen(game).contains(text))
}

// Types the keys, and waits for the screen to show the text.
pub fn press(game: HostProcess, keys: Str, awaited: Str) {
  game.type_text(keys)
  wait_for(game, awaited)
}

pub fn quit(game: HostProcess) {
  game.type_text("q")
  expect game.wait_for_exit(1s) == 0
}

pub type Stop = quit | ctrl_c | closed_terminal | end_of_input | int | term | kill | power_cut

pub fn stop(game: HostProcess, how: Stop) {
  match how {
    :quit => game.type_text("q")
    :ctrl_c => game.type_text("\x03")
    :closed_terminal => game.signal(:hup)
    :end_of_input => game.close_input()
    :int => game.signal(:int)
    :term => game.signal(:term)
    :kill => game.signal(:kill)
    :power_cut => power_loss()
  }

  expect game.wait_for_exit(1s) is not none
}
