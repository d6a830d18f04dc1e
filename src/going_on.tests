// Solving a trench, and going on to another with Enter or n.
import ./helpers/game { Game, backspace, screen_after }
import ./helpers/screen_text { layer_rows, level_lines }
import ./levels { last_level }

fn with_three_stars(screen: Str) -> Text { screen.replace("☆☆☆", "★★★") }

test "Enter moves on only from a solved trench" {
  expect screen_after("awd\r") == screen_after("awd")
  expect screen_after("awdwu\r") == with_three_stars(screen_after("awd"))
  expect screen_after("awdw\r").contains("Level 2 of 8, seed 1")
}

test "a solved tunnel can still be changed" {
  expect screen_after("awdws") == with_three_stars(screen_after("awd"))
  expect screen_after("awdw{each("u", backspace)}") == with_three_stars(screen_after("awd"))
  expect screen_after("awdwc") == with_three_stars(screen_after(""))
}

test "a tunnel with pieces to spare is accepted, whether or not the mole went that way" {
  // The mole's trail is ssdwwdd, and its first two steps left no trace.
  var game = Game(2, 3)
  screen = game.press(each("ssdww", "ssdwwd", "ssdwwa"))
  expect screen.contains("Solved!") and not screen.contains("Pieces 7/7")
  expect game.press("\r").contains("Level 3 of 8, seed 3")
}

test "a tunnel with pieces to spare is accepted on the last level" {
  var game = Game(8, 4)
  expect game.press("wwwaaassdsddssawwdwwaw").contains("Pieces 22/24")
  expect game.press("\r").contains("Level 8 of 8, seed 5")
}

test "a spare piece can spoil a solved tunnel, and then Enter does nothing" {
  var game = Game(2, 3)
  spoiled = game.press("ssdwwas")
  expect spoiled.contains("Pieces 7/7") and not spoiled.contains("Solved!")
  expect game.press("\r") == spoiled
  expect game.press("u\r").contains("Level 3 of 8, seed 3")
}

test "every level can be played through, and the last goes on with new trenches" {
  var game = Game()
  for level in 1..=last_level {
    screen = game.solve()
    expect screen.contains("Level {level} of 8") and screen.contains("Solved!")
    expect not screen.contains("✗") and not screen.contains("…")
    expect screen.contains("That was the last level!") == (level == last_level)
    _ = game.press("\r")
  }

  expect game.draw().contains("Level 8 of 8, seed 2")
}

test "Enter keeps the tunnel that was left in the trench that it leads to, solved or not" {
  var game = Game(2)
  back = game.press("dss\t1awdw\r")
  expect back.contains("Level 2 of 8, seed 1\n") and back.contains("Pieces 3/7    → ↓ ↓ ·")
  expect game.press("z") == back
  solved = game.press("aaww")
  expect solved.contains("★★★") and solved.contains("Solved!") and solved.contains("Pieces 7/7")
  expect game.press("\t1\r") == solved
}

test "Enter starts any other trench afresh, in place of the one that was left at its level" {
  var game = Game()
  expect game.press("awdw\rhnw\t1\r") == screen_after("awdw\rh")
  expect level_lines(game.press("\t"))[1] == "> Level 2 0 solved 0 stars seed 1"

  var other = Game(2)
  fresh = other.press("dss\t1nsdww\r")
  expect fresh.contains("Level 2 of 8, seed 2\n") and fresh.contains("Pieces 0/7")
}

test "n gives another trench of the same level, with no pieces laid" {
  screen = screen_after("awn")
  expect screen.contains("Level 1 of 8, seed 2") and screen.contains("Pieces 0/4")
  expect layer_rows(screen) != layer_rows(screen_after(""))
}

test "n gives another trench even if the next seed gives the same one" {
  (level, seed) = each((1, 2393), (2, 22_330), (3, 67_493))
  var game = Game(level, u32(seed))
  before = layer_rows(game.draw())
  screen = game.press("n")
  expect layer_rows(screen) != before and screen.contains("Level {level} of 8, seed {seed + 2}\n")
}

test "the seed after the largest is 0" {
  var game = Game(8, u32.max_value())
  _ = game.solve()
  expect game.press(each("\r", "n")).contains("Level 8 of 8, seed 0")
}
