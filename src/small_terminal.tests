// The game waits while the terminal is too small for the trench.
import ./helpers/game { Game, backspace, down, left, right, screen_after, up }
import ./helpers/screen_text { layer_rows, level_lines }
import ./levels { Level }
import ./play { replay_beat }

test "a terminal that's too small says so, and the game carries on when it's larger" {
  var game = Game()
  _ = game.press("aw")
  game.resize_without_drawing(each((79, 24), (80, 17)))
  expect game.draw().trim() == "Make the terminal at least 80 by 18, or press q to quit."
  game.resize_without_drawing((80, 24))
  expect game.draw() == screen_after("aw")
}

test "a screen of any size shows all of the page or none of it" (
  level: Level,
  columns: u8,
  rows: u8,
) {
  var game = Game(level)
  game.resize_without_drawing((Int(columns), Int(rows)))
  screen = game.press("h")
  depth = game.app.attempt.trench.muddled.depth
  fits = columns >= 80 and rows >= 12 + 2 * depth
  expect layer_rows(screen).size == if fits { depth } else { 0 }
  if fits {
    expect screen.contains("from where it sleeps") and screen.contains("q quit")
  }
}

test "keys do nothing while the terminal is too narrow, and aren't kept for later" {
  var game = Game()
  before = game.press("{left}{up}")
  message = game.resize_and_draw(60, 24)
  for key in ["d", backspace, "u", "c", " ", "h", "\r", "n"] { expect game.press(key) == message }
  expect game.resize_and_draw(80, 24) == before
  expect before.contains("seed 1\n") and before.contains("Pieces 2/4    ← ↑ · ·\n\n")
  expect game.press("{right}{up}").contains("Solved!")
}

test "Enter doesn't leave a solved trench while the terminal is too short" {
  var game = Game()
  _ = game.press("{left}{up}{right}{up}")
  _ = game.resize_and_draw(80, 17)
  _ = game.press("\r")
  screen = game.resize_and_draw(80, 18)
  expect screen.contains("Level 1 of 8") and screen.contains("Solved!")
  expect game.press("\r").contains("Level 2 of 8")
}

test "keys that are typed behind Enter count only if the deeper trench fits" {
  keys = "dssaaww\rwh"
  var short = Game(2)
  _ = short.resize_and_draw(80, 18)
  expect short.press(keys).trim() == "Make the terminal at least 80 by 20, or press q to quit."
  waited = short.resize_and_draw(80, 20)
  expect waited.contains("Level 3 of 8, seed 1\n") and waited.contains("Pieces 0/11")
  expect not waited.contains("Paw prints")

  var tall = Game(2)
  played = tall.press(keys)
  expect played.contains("Level 3 of 8, seed 1\n") and played.contains("Pieces 1/11   ↑ ·")
  expect played.contains("Paw prints    ↑\n")
}

test "a digit may lead to a trench that's too deep for the terminal, and then the game waits" {
  var game = Game()
  _ = game.resize_and_draw(80, 18)
  expect level_lines(game.press("\t")).size == 8
  for keys in ["8", "\t", "1"] {
    expect game.press(keys).trim() == "Make the terminal at least 80 by 24, or press q to quit."
  }

  screen = game.resize_and_draw(80, 24)
  expect screen.contains("Level 8 of 8, seed 1\n") and screen.contains("Pieces 0/24")
}

test "a replay stands still while the terminal is too small, and goes on from the same piece" {
  var game = Game()
  _ = game.press("awdw ")
  expect game.wait(replay_beat).contains("Undoing your tunnel: 1 of 4")
  _ = game.resize_and_draw(60, 24)
  for _ in 0..50 { _ = game.wait(100ms) }
  var screen = game.resize_and_draw(80, 24)
  for done in 1..4 {
    expect screen.contains("Undoing your tunnel: {done} of 4")
    screen = game.wait(replay_beat)
  }

  expect screen == screen_after("awdw")
}

test "nothing in a game changes while it can't be seen" (
  level: Level,
  is_solved: Bool,
  is_replaying: Bool,
  columns: u8,
  rows: u8,
  typed: Text,
  waited_ms: u16,
) {
  var game = Game(level)
  _ = game.solve()
  if not is_solved { _ = game.press("u") }
  if is_replaying { _ = game.press(" ") }
  before = game.app

  // The time and the keys may arrive before anything has been drawn at the new size.
  game.resize_without_drawing((Int(columns), Int(rows)))
  game.session.advance(Duration.from_ms(waited_ms))
  for keys in [typed[..], "\r", " ", "h", up, down, left, right, backspace, "c", "n", "\t", "1"] {
    screen = game.press(keys)
    if not layer_rows(screen).is_empty() or not level_lines(screen).is_empty() { return }
    expect game.app == before
  }

  _ = game.resize_and_draw(80, 24)
  expect game.app == before
}
