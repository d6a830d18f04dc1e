// The notebook's page, which Tab opens.
import ./helpers/game { Game, backspace, down, left, long_way, right, screen_after, short_way, up }
import ./helpers/screen_text { level_lines }

test "the page counts each level's solved trenches and their stars, and marks the present one" {
  lines = level_lines(screen_after("awdwnhsdwwnh\t"))
  expect lines[0] == "> Level 1 2 solved 4 stars seed 3"
  expect lines[1..] == List.filled_by(7, i => "Level {i + 2} 0 solved 0 stars")
}

test "a trench counts once on the page, however often it's solved" {
  var game = Game(8)
  screen = game.press("{long_way}c{short_way}c{long_way}\t")
  expect level_lines(screen)[7] == "> Level 8 1 solved 3 stars seed 1"
}

test "the page fits the smallest terminal that any level needs, and says how stars are earned" {
  var game = Game()
  _ = game.resize_and_draw(80, 18)
  screen = game.press("\t")
  expect level_lines(screen).size == 8 and not screen.contains("…")
  expect screen.contains("three stars if no shorter one") and screen.contains("q quit")
}

test "a wider terminal shows the same page" {
  var game = Game()
  _ = game.resize_and_draw(each(82, 200), 18)
  expect level_lines(game.press("\t")) == level_lines(screen_after("\t"))
}

test "Tab closes the page again, and opening it ends a replay" {
  expect screen_after("aw{each("", " ")}\t\t") == screen_after("aw")
}

test "the trench's keys do nothing on the page, and aren't kept for later" {
  var game = Game()
  page = game.press("awdw\t")
  for key in [
    "w",
    "a",
    "s",
    "d",
    up,
    down,
    left,
    right,
    backspace,
    "\x08",
    "u",
    "c",
    " ",
    "h",
    "n",
    "\r",
  ] {
    expect game.press(key) == page
  }

  expect game.press("\t") == screen_after("awdw")
}

test "a digit on the page goes to that level, and each level keeps its trench and its tunnel" {
  var game = Game()
  page = game.press("awdwnhsdww\t")
  expect level_lines(page)[0] == "> Level 1 2 solved 4 stars seed 2"
  expect level_lines(page)[1..] == List.filled_by(7, i => "Level {i + 2} 0 solved 0 stars")
  expect game.press("ahnc\r") == page

  third = game.press("3")
  expect third.contains("Level 3 of 8, seed 2\n") and third.contains("Pieces 0/11")
  first = game.press("ss\t1")
  expect first.contains("★☆☆  Level 1 of 8, seed 2\n") and first.contains("Solved!")
  expect first.contains("Pieces 4/4    ↓ → ↑ ↑\nPaw prints    ↓\n")
  again = game.press("\t3")
  expect again.contains("Level 3 of 8, seed 2\n") and again.contains("Pieces 2/11   ↓ ↓ ·")
}

test "the present level's digit only closes the page" {
  expect screen_after("haw\t1") == screen_after("haw")
}

test "off the page digits do nothing, and on it 0 and 9 don't" {
  expect screen_after("aw{each(0..10)}") == screen_after("aw")
  expect screen_after("aw\t{each(0, 9)}") == screen_after("aw\t")
}
