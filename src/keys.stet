// What each key does.
import extra/term_ui as ui
import extra/tui { Key, Mods }
import ./app { App }
import ./levels { last_level }
import ./wall { Direction }

data Control { key: Key, letter: Char }

table control(direction: Direction) -> Control {
  :up    => Control { key: :up, letter: 'w' }
  :down  => Control { key: :down, letter: 's' }
  :left  => Control { key: :left, letter: 'a' }
  :right => Control { key: :right, letter: 'd' }
}

pub fn handle_quit() {
  if is_letter_pressed('q') { ui.quit() }
}

pub fn handle_game_keys(edit app: App) {
  if ui.is_pressed(:tab) { app.toggle_page() }
  if app.is_page_open { handle_page_keys(edit app) } else { handle_trench_keys(edit app) }
}

fn handle_page_keys(edit app: App) {
  for level in 1..=last_level {
    if ui.is_pressed(:char(Char('0' + u8(level)))) { app.go_to_level(level) }
  }
}

fn handle_trench_keys(edit app: App) {
  for direction in Direction.all {
    keys = control(direction)
    if ui.is_pressed(keys.key) or is_letter_pressed(keys.letter) { app.extend(direction) }
  }

  if is_backspace_pressed() or is_letter_pressed('u') { app.lift() }
  if is_letter_pressed('c') { app.clear() }
  if ui.is_pressed(:char(' ')) { app.toggle_replay() }
  if is_letter_pressed('h') { app.give_hint() }
  if ui.is_pressed(:enter) { app.advance() }
  if is_letter_pressed('n') { app.replace_trench() }
  if is_letter_pressed('z') { app.take_back() }
}

// Caps Lock makes no difference.
fn is_letter_pressed(letter: Char, mods: Mods = :plain) -> Bool {
  ui.is_pressed(:char(letter), mods) or ui.is_pressed(:char(letter.upper_ascii()), mods)
}

// Some terminals send Backspace as Ctrl-H.
fn is_backspace_pressed() -> Bool {
  ui.is_pressed(:backspace) or is_letter_pressed('h', mods: :ctrl)
}
