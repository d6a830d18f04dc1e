import ./helpers/game { Game, left, screen_after, up }
import ./helpers/screen_text { first_line, layer_rows, level_lines, second_view }
import ./helpers/sketch { letters }
import ./model { Model, has_tick }

test "both views start with the muddled wall, whose misplaced finds point toward their layers" {
  expect layer_rows(screen_after("")) == [
    "  ☼   ↓Ω↓   ☼    ☼    ☼    ☼    ☼   Modern  ✗  ☼   ↓Ω↓   ☼    ☼    ☼    ☼    ☼",
    " ↓†↓   Ω    Ω    Ω    Ω    Ω    Ω   Tudor   ✗ ↓†↓   Ω    Ω    Ω    Ω    Ω    Ω",
    "  †   o.o   †   ▟█▙   †   ▟█▙   †   Viking  ✗  †   o.o   †   ▟█▙   †   ▟█▙   †",
  ]
}

test "the first view shows the tunnel, and the second undoes it" {
  screen = screen_after("{left}{up}")
  expect layer_rows(screen) == [
    "  ☼   ↓Ω↓   ☼    ☼    ☼    ☼    ☼   Modern  ✗  ☼   ↓Ω↓   ☼    ☼    ☼    ☼    ☼",
    "[↓†↓]  Ω    Ω    Ω    Ω    Ω    Ω   Tudor   ✗ o.o   Ω    Ω    Ω    Ω    Ω    Ω",
    "  †━━━o.o   †   ▟█▙   †   ▟█▙   †   Viking  ✓  †    †    †   ▟█▙   †   ▟█▙   †",
  ]
  expect screen.contains("▄ ┃ ▄") and screen.contains("Pieces 2/4    ← ↑ · ·")
}

test "a find that's too deep points up" {
  expect layer_rows(screen_after("{up}"))[2].ends_with("†   ↑Ω↑   †   ▟█▙   †   ▟█▙   †")
}

test "the message says what the last piece did, or why a piece was refused" {
  (keys, text) = each(
    ("", "Lay its tunnel backward, from where it sleeps."),
    ("a", "The Viking sword slides along, and stays as deep as it was."),
    ("aw", "The Viking sword goes back to its own layer."),
    ("w", "The Tudor horseshoe moves away from its own layer."),
    ("dd", "A stone is in the way."),
    ("s", "The trench ends there."),
    ("wddd", "You're out of pieces."),
    ("wdddd", "You're out of pieces."),
    ("awdw", "Solved!"),
    ("awdww", "Solved!"),
  )

  expect screen_after(keys).replace("\n", " ").contains(text)
}

test "the key help mentions Tab, and that a hint costs stars" {
  expect screen_after("").contains(each("Tab notebook", "h hint (costs stars)"))
}

test "the key help mentions z, even on the smallest terminal" {
  var game = Game()
  screen = game.resize_and_draw(80, 18)
  expect screen.contains("c clear  z take back  Tab notebook") and screen.contains("q quit")
  expect not screen.contains("…")
}

test "the player is told when the mole may have crossed its tunnel" {
  level = each(1..=last_level)
  var game = Game(level)
  screen = game.draw()
  expect screen.contains("crossed its own tunnel") == (level >= 4)
  expect screen.contains("q quit") and not screen.contains("…")
}

// Counts each kind of find and the stones, as they're drawn in the second view.
fn drawn_contents(screen: Str) -> List<Int> {
  drawn = second_view(screen).join("")
  ["☼", "Ω", "†", "¤", "◆", "@", "▟█▙", "o.o"].map(symbol => drawn.count(symbol))
}

test "no keys add or lose a find on the screen" (level: Level, choices: List<u8>) {
  keys = "wasdwasdwasduc h"
  var game = Game(level)
  contents = drawn_contents(game.draw())
  for choice in choices.first_items(40) {
    _ = game.press("{Char(keys[Int(choice) % keys.size])}")
    screen = game.wait(replay_beat / 2)
    expect drawn_contents(screen) == contents
    if game.app.replayed is none {
      expect screen.contains("Solved!") == not screen.contains("✗")
    }
  }
}

// Reads the squares of the view that starts at this column, as a sketch.
fn read_wall(screen: Str, first_column: Int) -> Text {
  rows = layer_rows(screen).map(row => {
    chars = row.char_list()
    List
      .filled_by(7, column => match chars[first_column + 5 * column + 2] {
        '█' => "#"
        '.' => "m"
        symbol => "{"☼Ω†¤◆@".char_list().find(symbol) else panic("it isn't a find")}"
      })
      .join("")
  })

  rows.join(" ")
}

// Reads the arrows in the line that has this label, as the keys that lay them.
fn read_route(screen: Str, label: Str) -> Text {
  line = screen.lines().first_where(each => each.starts_with(label)) else return ""
  line.char_list()
    .filter_map(char => "↑←↓→".char_list().find(char))
    .map(i => "wasd"[i..=i])
    .join("")
}

fn expect_page(screen: Str, model: Model) {
  expect layer_rows(screen).is_empty()
  expect level_lines(screen) == List.filled_by(8, i => {
    var solved = 0, stars = 0
    for (level, _), best in model.best_stars {
      if level == i + 1 { (solved, stars) = (solved + 1, stars + best) }
    }

    mark = if i + 1 == model.level { "> " } else { "" }
    seed = model.last_seed(i + 1).map(last => " seed {last}") else ""
    "{mark}Level {i + 1} {solved} solved {stars.with_noun("star", "stars")}{seed}"
  })
}

fn expect_screen(screen: Str, model: Model) {
  expect read_wall(screen, 0) == model.found
  expect read_wall(screen, 45) == model.second_view()
  for row, line in layer_rows(screen) {
    expect line.contains("✓") == has_tick(model.second_view(), row)
    expect line.contains(Layer.all[row].title)
  }

  expect screen.contains(
    if model.replayed is some(done) {
      "Undoing your tunnel: {done} of {model.tunnel.size}\n"
    } else {
      "With your tunnel undone"
    }
  )

  expect screen.contains("Pieces {model.tunnel.size}/{model.trail.size} ")
  expect read_route(screen, "Pieces") == model.tunnel
  expect read_route(screen, "Paw prints") == model.trail[..model.hints()]

  is_solved = model.is_solved_by(model.tunnel)
  expect screen.contains("Solved!") == is_solved
  if is_solved and model.fewest() < model.tunnel.size {
    expect screen.contains("It can be done in {model.fewest()} pieces.")
  } else {
    expect not screen.contains("It can be done in")
  }

  for refusal in ["The trench ends there.", "A stone is in the way."] {
    expect screen.contains(refusal) == (model.refusal == refusal and not is_solved)
  }

  expect screen.contains("out of pieces")
    == (model.tunnel.size == model.trail.size and model.refusal == "" and not is_solved)
}

// The first view is the picture of the whole tunnel, even during a replay.
fn expect_tunnel(screen: Str, attempt: Attempt) {
  shown = screen.lines()[3..]
  for i, line in picture.paint(attempt.trench.muddled, attempt.tunnel).text().lines() {
    expect shown[i].starts_with(line)
  }
}

// Types these keys into both the game and the model, and compares the two.
fn Game.press_with(edit self, edit model: Model, keys: Str) {
  for key in keys.bytes { model.press(key) }
  screen = @press(keys)
  if model.is_waiting() {
    expect screen.trim()
      == "Make the terminal at least 80 by {model.needed_rows()}, or press q to quit."
    return
  }

  stars = ["☆☆☆", "★☆☆", "★★☆", "★★★"][model.stars()]
  expect first_line(screen).ends_with("{stars}  Level {model.level} of 8, seed {model.seed}")
  if model.is_page_open {
    expect_page(screen, model)
  } else {
    expect_screen(screen, model)
    expect_tunnel(screen, @app.attempt)
  }
}

fn Game.resize_with(edit self, edit model: Model, columns: Int, rows: Int) {
  @resize_without_drawing((columns, rows))
  (model.columns, model.rows) = (columns, rows)
}

// These are on both sides of what each level needs.
type Columns = Int where 79 <= it <= 81
type Rows = Int where 17 <= it <= 25

// Random keys would hardly ever solve a trench, so `solve` lays as little of the trail as works.
type Action =
  | lay(Direction)
  | lift
  | clear
  | replay
  | beat
  | hint
  | enter
  | replace
  | take_back
  | solve
  | tab
  | digit(Level)
  | visit(Level)
  | shrink
  | resize(Columns, Rows)

type Actions = List<Action> where it.size <= 40

test "the screen agrees with a plain model, whatever the player does" (
  level: Level,
  seed: u32,
  actions: Actions,
) {
  var game = Game(level, seed), model = Model(level, seed)
  game.press_with(edit model, "")
  for action in actions {
    keys: Text = match action {
      :lay(direction) => letters([direction])
      :lift => "u"
      :clear => "c"
      :replay => " "
      :hint => "h"
      :enter => "\r"
      :replace => "n"
      :take_back => "z"
      :tab => "\t"
      :digit(number) => "{number}"
      :visit(number) => if model.is_page_open { "{number}" } else { "\t{number}" }
      :solve => {
        var pieces = 1
        while not model.is_solved_by(model.trail[..pieces]) { pieces += 1 }
        "c{model.trail[..pieces]}"
      }
      :beat => {
        game.session.advance(replay_beat)
        model.pass_a_beat()
        ""
      }
      :shrink => {
        game.resize_without_drawing((40, 10))
        expect game.draw().contains("Make the terminal")
        game.resize_with(edit model, 80, 24)
        ""
      }
      :resize(columns, rows) => {
        game.resize_with(edit model, columns, rows)
        ""
      }
    }

    game.press_with(edit model, keys)
  }

  game.resize_with(edit model, 80, 24)
  game.press_with(edit model, "")
}

test "z does as the model says, whichever two keys came before it" {
  keys = ["a", "s", "u", "c", " ", "h", "n", "\r", "z", "\t", "\t1"]
  var game = Game(), model = Model(1, 1)
  game.press_with(edit model, each("aw", "awdw", "hhhaw"))
  game.press_with(edit model, "{each(keys)}{each(keys)}z")
  game.press_with(edit model, "z")
}

test "a key behind Enter does as the model says, whether or not the next trench fits" {
  level = each(1..=last_level)
  var game = Game(level), model = Model(level, 1)
  game.resize_with(edit model, 80, model.needed_rows())
  game.press_with(edit model, "{model.trail}\r{each("w", "a", "s", "d", "h", "n")}")
  game.resize_with(edit model, 80, 24)
  game.press_with(edit model, "")
}

test "every key does as the model says in a solved trench, with or without pieces to spare" {
  (level, seed, tunnel) = each((1, 1, "awdw"), (2, 3, "ssdww"), (8, 4, "wwwaaassdsddssawwdwwaw"))
  var game = Game(level, u32(seed)), model = Model(level, u32(seed))
  game.press_with(edit model, "{tunnel}{each("", " ", "h")}")
  expect model.is_solved_by(model.tunnel)
  game.press_with(edit model, each("w", "a", "s", "d", "u", "c", " ", "h", "n", "\r"))
  game.press_with(edit model, "\r")
}

test "of all the tunnels that four keys lay, Enter takes just those that restore the layers" {
  var game = Game(), model = Model(1, 1)
  for _ in 0..4 { game.press_with(edit model, each("w", "a", "s", "d")) }
  game.press_with(edit model, "\r")
}
