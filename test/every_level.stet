// Plays every level of the built program, by asking for all of the hints and following them. So any
// seed will do, and a failure prints the screen, which names the one that was drawn.
import ./game { Game }

table arrow_key(arrow: Char) -> Text? {
  '↑'  => "\x1b[A"
  '↓'  => "\x1b[B"
  '→'  => "\x1b[C"
  '←'  => "\x1b[D"
  else => none
}

fn hinted_keys(screen: Str) -> List<Text> {
  line = screen.lines().first_where(each => each.starts_with("Paw prints")) else return []
  line.char_list().filter_map(char => arrow_key(char))
}

fn main() {
  var game = Game.start()
  for i, pieces in [4, 7, 11, 10, 13, 16, 20, 24] {
    game.wait_for("Level {i + 1} of 8")
    game.wait_for("Pieces 0/{pieces}")
    game.press("h".repeat(pieces))
    while hinted_keys(game.screen()).size < pieces { game.read_more("the hints") }
    game.press(hinted_keys(game.screen()).join(""))
    game.wait_for("Solved!")
    game.press("\r")
  }

  game.wait_for("Pieces 0/24")
  game.quit()
}
