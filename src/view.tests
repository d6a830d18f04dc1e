// A Session runs the view with no terminal.

const up = "\x1b[A"
const down = "\x1b[B"
const right = "\x1b[C"
const left = "\x1b[D"
const backspace = "\x7f"

type Game { app: App, session: ui.Session }

// Level 1 with seed 1 is solved by left, up, right, up.
fn Game.new(level: Int = 1) -> Game {
  Game { app: App.new(level, 1), session: ui.Session.new((80, 24)) }
}

// Types these keys, and returns the text on the screen.
fn Game.press(edit self, keys: Str) -> Text {
  @session.send_keys(keys)
  @session.render((edit provider) => with ui.View = edit provider { show(edit @app) }).text()
}

fn screen_after(keys: Str) -> Text {
  var game = Game()
  game.press(keys)
}

// Returns the rows of the two views that hold squares, without the seams between them.
fn layer_rows(screen: Str) -> List<Text> {
  screen.lines().filter(line => line.contains("✓") or line.contains("✗")).map(line => copy line)
}

test "both views start with the muddled wall, whose misplaced finds point toward their layers" {
  expect layer_rows(screen_after("")) == [
    "  ☼   ↓Ω↓   ☼    ☼    ☼    ☼    ☼   Modern  ✗  ☼   ↓Ω↓   ☼    ☼    ☼    ☼    ☼",
    " ↓†↓   Ω    Ω    Ω    Ω    Ω    Ω   Tudor   ✗ ↓†↓   Ω    Ω    Ω    Ω    Ω    Ω",
    "  †   o.o   †   ▟█▙   †   ▟█▙   †   Viking  ✗  †   o.o   †   ▟█▙   †   ▟█▙   †",
  ]
}

test "the first view shows the tunnel, and the second undoes it" {
  screen = screen_after("{left}{up}")
  expect layer_rows(screen) == [
    "  ☼   ↓Ω↓   ☼    ☼    ☼    ☼    ☼   Modern  ✗  ☼   ↓Ω↓   ☼    ☼    ☼    ☼    ☼",
    "[↓†↓]  Ω    Ω    Ω    Ω    Ω    Ω   Tudor   ✗ o.o   Ω    Ω    Ω    Ω    Ω    Ω",
    "  †━━━o.o   †   ▟█▙   †   ▟█▙   †   Viking  ✓  †    †    †   ▟█▙   †   ▟█▙   †",
  ]
  expect screen.contains("▄ ┃ ▄") and screen.contains("Pieces 2/4    ← ↑ · ·")
}

test "a find that's too deep points up" {
  expect layer_rows(screen_after("{up}"))[2].ends_with("†   ↑Ω↑   †   ▟█▙   †   ▟█▙   †")
}

test "letters lay the same pieces as arrows" {
  expect screen_after("wdds") == screen_after("{up}{right}{right}{down}")
  expect screen_after("a") == screen_after(left)
}

test "Backspace and u lift a piece, and c lifts them all" {
  expect screen_after("aw{each(backspace, "u")}") == screen_after("a")
  expect screen_after("awdc") == screen_after("")
}
