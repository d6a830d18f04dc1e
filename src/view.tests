// What the trench's screen shows. The tests of each other feature are in a file of its name.
import ./helpers/game { Game, left, screen_after, up }
import ./helpers/screen_text { layer_rows, second_view }
import ./play { replay_beat }

// Counts each kind of find and the stones, as they're drawn in the second view.
fn drawn_contents(screen: Str) -> List<Int> {
  drawn = second_view(screen).join("")
  ["☼", "Ω", "†", "¤", "◆", "@", "▟█▙", "o.o"].map(symbol => drawn.count(symbol))
}

test "both views start with the muddled wall, whose misplaced finds point toward their layers" {
  expect layer_rows(screen_after("")) == [
    "  ☼   ↓Ω↓   ☼    ☼    ☼    ☼    ☼   Modern  ✗  ☼   ↓Ω↓   ☼    ☼    ☼    ☼    ☼",
    " ↓†↓   Ω    Ω    Ω    Ω    Ω    Ω   Tudor   ✗ ↓†↓   Ω    Ω    Ω    Ω    Ω    Ω",
    "  †   o.o   †   ▟█▙   †   ▟█▙   †   Viking  ✗  †   o.o   †   ▟█▙   †   ▟█▙   †",
  ]
}

test "the first view shows the tunnel, and the second undoes it" {
  screen = screen_after("{left}{up}")
  expect layer_rows(screen) == [
    "  ☼   ↓Ω↓   ☼    ☼    ☼    ☼    ☼   Modern  ✗  ☼   ↓Ω↓   ☼    ☼    ☼    ☼    ☼",
    "[↓†↓]  Ω    Ω    Ω    Ω    Ω    Ω   Tudor   ✗ o.o   Ω    Ω    Ω    Ω    Ω    Ω",
    "  †━━━o.o   †   ▟█▙   †   ▟█▙   †   Viking  ✓  †    †    †   ▟█▙   †   ▟█▙   †",
  ]
  expect screen.contains("▄ ┃ ▄") and screen.contains("Pieces 2/4    ← ↑ · ·")
}

test "a find that's too deep points up" {
  expect layer_rows(screen_after("{up}"))[2].ends_with("†   ↑Ω↑   †   ▟█▙   †   ▟█▙   †")
}

test "the message says what the last piece did, or why a piece was refused" {
  (keys, text) = each(
    ("", "Lay its tunnel backward, from where it sleeps."),
    ("a", "The Viking sword slides along, and stays as deep as it was."),
    ("aw", "The Viking sword goes back to its own layer."),
    ("w", "The Tudor horseshoe moves away from its own layer."),
    ("dd", "A stone is in the way."),
    ("s", "The trench ends there."),
    ("wddd", "You're out of pieces."),
    ("wdddd", "You're out of pieces."),
    ("awdw", "Solved!"),
    ("awdww", "Solved!"),
  )

  expect screen_after(keys).replace("\n", " ").contains(text)
}

test "the key help mentions Tab, and that a hint costs stars" {
  expect screen_after("").contains(each("Tab notebook", "h hint (costs stars)"))
}

test "the key help mentions z, even on the smallest terminal" {
  var game = Game()
  screen = game.resize_and_draw(80, 18)
  expect screen.contains("c clear  z take back  Tab notebook") and screen.contains("q quit")
  expect not screen.contains("…")
}

test "the player is told when the mole may have crossed its tunnel" {
  level = each(1..=last_level)
  var game = Game(level)
  screen = game.draw()
  expect screen.contains("crossed its own tunnel") == (level >= 4)
  expect screen.contains("q quit") and not screen.contains("…")
}

test "no keys add or lose a find on the screen" (level: Level, choices: List<u8>) {
  keys = "wasdwasdwasduc h"
  var game = Game(level)
  contents = drawn_contents(game.draw())
  for choice in choices.first_items(40) {
    _ = game.press("{Char(keys[Int(choice) % keys.size])}")
    screen = game.wait(replay_beat / 2)
    expect drawn_contents(screen) == contents
    if game.app.replayed is none {
      expect screen.contains("Solved!") == not screen.contains("✗")
    }
  }
}
