// Which keys do what, however the terminal sends them.
import ./helpers/game { Game, backspace, down, left, right, screen_after, up }

test "letters lay the same pieces as arrows" {
  expect screen_after("wdds") == screen_after("{up}{right}{right}{down}")
  expect screen_after("a") == screen_after(left)
}

test "Backspace and u lift a piece, and c lifts them all" {
  expect screen_after("aw{each(backspace, "u")}") == screen_after("a")
  expect screen_after("awdc") == screen_after("")
}

test "Backspace lifts a piece on a terminal that sends it as Ctrl-H" {
  expect screen_after("aw\x08") == screen_after("a")
}

test "a game can be played with Caps Lock on" {
  var game = Game()
  expect game.press("AWDW").contains("Solved!")
  expect game.press("U").contains("Pieces 3/4    ← ↑ → ·\n")
  expect game.press("H").contains("Paw prints    ←\n")
  expect game.press("C").contains("Pieces 0/4")
  expect game.press("S").contains("The trench ends there.")
  expect game.press("N").contains("Level 1 of 8, seed 2\n")
  expect not game.session.has_quit()
  _ = game.press("Q")
  expect game.session.has_quit()
}

test "Ctrl-H is Backspace with Caps Lock on too, and not a hint" {
  expect screen_after("AW\x08").contains("Pieces 1/4    ← · · ·\n\n")
}

test "every capital does just what its small letter does, whatever is going on" {
  var small = Game(), capital = Game()
  earlier = each("", "w", "aw ", "awdw", "aw\t")
  _ = small.press(earlier)
  _ = capital.press(earlier)

  columns = each(80, 60)
  small.resize_without_drawing((columns, 24))
  capital.resize_without_drawing((columns, 24))
  letter = "{Char(u8(each(0..26)) + 'a')}"
  expect capital.press(letter.upper_ascii()) == small.press(letter)
  expect capital.app == small.app and capital.session.has_quit() == small.session.has_quit()
}

// Terminals differ in what they send for a key, and so does one terminal in its different modes.
test "a key does the same, however the terminal sends it" {
  (sent, meant) = each(
    (up, "w"),
    ("\x1bOA", "w"),
    (down, "s"),
    ("\x1bOB", "s"),
    (right, "d"),
    ("\x1bOC", "d"),
    (left, "a"),
    ("\x1bOD", "a"),
    (backspace, "u"),
    ("\x08", "u"),
    ("\x1b[27;5;104~", "u"),  // Ctrl-H, if xterm is set to modifyOtherKeys
    ("\x1b[27;5;72~", "u"),   // the same with Caps Lock on
    ("\x1bOM", "\r"),
  )

  earlier = each("", "w", "awdw")
  expect screen_after("{earlier}{sent}") == screen_after("{earlier}{meant}")
}

test "q quits whatever is going on, even if the terminal is too small" {
  var game = Game()
  game.resize_without_drawing(each((80, 24), (40, 10)))
  _ = game.press(each("", "aw", "aw ", "h", "awdw", "awdw\r", "n", "awuc", "\t"))
  expect not game.session.has_quit()
  _ = game.press("q")
  expect game.session.has_quit()
}
