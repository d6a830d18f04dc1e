// A key whose bytes arrive in parts.
import ./helpers/game { Game, backspace, down, screen_after }

// A Session gives up on an unfinished key at the end of each part, as the game does after a pause.
fn screen_after_parts(parts: [Str]) -> Text {
  var game = Game()
  for keys in parts { _ = game.press(keys) }
  game.draw()
}

test "Esc alone does nothing, and any key works a moment after it" {
  key = "{Char(u8(each(32..127)))}"
  earlier = each("aw", "aw\t")
  expect screen_after_parts([earlier, "\x1b", key]) == screen_after_parts([earlier, key])
}

test "without Esc just before it, [ or O costs no letter" {
  earlier = each("", "\x1bx", "\x1b[99~")
  expect screen_after_parts(["aw", earlier, each("[", "O", "o"), "C"]) == screen_after("awc")
}

test "typing Esc and then [ or O costs one letter, with or without Caps Lock" {
  expect screen_after_parts(["aw", "\x1b", each("[", "O", "o"), each("cd", "CD")])
    == screen_after("awd")
}

test "a key that isn't a character works even after Esc and [, and so does the next letter" {
  key = each(down, backspace, "\r", "\t\t")
  expect screen_after_parts(["awdw", "\x1b", "[", key, "h"]) == screen_after("awdw{key}h")
}

test "the numbers in a split key choose no level on the page" {
  expect screen_after_parts(["\t", "\x1b", each("[1;5C", "[3~", "[<0;2;5M")]) == screen_after("\t")
}

test "an arrow isn't a letter if the terminal was too small for its first part" {
  var game = Game()
  before = game.press("aw")
  game.resize_without_drawing(each((60, 10), (1, 1), (0, 0)))
  _ = game.press("\x1b")
  _ = game.resize_and_draw(80, 24)
  expect game.press("[C") == before
}
