// Plays the game and the plain model of model.tests side by side, and compares the screen with it.
import ./attempt { Attempt }
import ./helpers/game { Game }
import ./helpers/screen_text { first_line, layer_rows, level_lines }
import ./helpers/sketch { letters }
import ./levels { Level, last_level }
import ./model { Model, has_tick }
import ./picture
import ./play { replay_beat }
import ./wall { Direction, Layer }

// Reads the squares of the view that starts at this column, as a sketch.
fn read_wall(screen: Str, first_column: Int) -> Text {
  rows = layer_rows(screen).map(row => {
    chars = row.char_list()
    List
      .filled_by(7, column => match chars[first_column + 5 * column + 2] {
        '█' => "#"
        '.' => "m"
        symbol => "{"☼Ω†¤◆@".char_list().find(symbol) else panic("it isn't a find")}"
      })
      .join("")
  })

  rows.join(" ")
}

// Reads the arrows in the line that has this label, as the keys that lay them.
fn read_route(screen: Str, label: Str) -> Text {
  line = screen.lines().first_where(each => each.starts_with(label)) else return ""
  line.char_list()
    .filter_map(char => "↑←↓→".char_list().find(char))
    .map(i => "wasd"[i..=i])
    .join("")
}

fn expect_page(screen: Str, model: Model) {
  expect layer_rows(screen).is_empty()
  expect level_lines(screen) == List.filled_by(8, i => {
    var solved = 0, stars = 0
    for (level, _), best in model.best_stars {
      if level == i + 1 { (solved, stars) = (solved + 1, stars + best) }
    }

    mark = if i + 1 == model.level { "> " } else { "" }
    seed = model.last_seed(i + 1).map(last => " seed {last}") else ""
    "{mark}Level {i + 1} {solved} solved {stars.with_noun("star", "stars")}{seed}"
  })
}

fn expect_screen(screen: Str, model: Model) {
  expect read_wall(screen, 0) == model.found
  expect read_wall(screen, 45) == model.second_view()
  for row, line in layer_rows(screen) {
    expect line.contains("✓") == has_tick(model.second_view(), row)
    expect line.contains(Layer.all[row].title)
  }

  expect screen.contains(
    if model.replayed is some(done) {
      "Undoing your tunnel: {done} of {model.tunnel.size}\n"
    } else {
      "With your tunnel undone"
    }
  )

  expect screen.contains("Pieces {model.tunnel.size}/{model.trail.size} ")
  expect read_route(screen, "Pieces") == model.tunnel
  expect read_route(screen, "Paw prints") == model.trail[..model.hints()]

  is_solved = model.is_solved_by(model.tunnel)
  expect screen.contains("Solved!") == is_solved
  if is_solved and model.fewest() < model.tunnel.size {
    expect screen.contains("It can be done in {model.fewest()} pieces.")
  } else {
    expect not screen.contains("It can be done in")
  }

  for refusal in ["The trench ends there.", "A stone is in the way."] {
    expect screen.contains(refusal) == (model.refusal == refusal and not is_solved)
  }

  expect screen.contains("out of pieces")
    == (model.tunnel.size == model.trail.size and model.refusal == "" and not is_solved)
}

// The first view is the picture of the whole tunnel, even during a replay.
fn expect_tunnel(screen: Str, attempt: Attempt) {
  shown = screen.lines()[3..]
  for i, line in picture.paint(attempt.trench.muddled, attempt.tunnel).text().lines() {
    expect shown[i].starts_with(line)
  }
}

type Comparison { game: Game, model: Model }

fn Comparison.new(level: Int = 1, seed: u32 = 1) -> Comparison {
  Comparison { game: Game(level, seed), model: Model(level, seed) }
}

// Types these keys into both the game and the model, and compares the two.
fn Comparison.press(edit self, keys: Str) {
  for key in keys.bytes { @model.press(key) }
  screen = @game.press(keys)
  if @model.is_waiting() {
    expect screen.trim()
      == "Make the terminal at least 80 by {@model.needed_rows()}, or press q to quit."
    return
  }

  stars = ["☆☆☆", "★☆☆", "★★☆", "★★★"][@model.stars()]
  expect first_line(screen).ends_with("{stars}  Level {@model.level} of 8, seed {@model.seed}")
  if @model.is_page_open {
    expect_page(screen, @model)
  } else {
    expect_screen(screen, @model)
    expect_tunnel(screen, @game.app.attempt)
  }
}

fn Comparison.draw(edit self) { @press("") }

fn Comparison.resize_without_drawing(edit self, size: (Int, Int)) {
  @game.resize_without_drawing(size)
  (@model.columns, @model.rows) = size
}

// These are on both sides of what each level needs.
type Columns = Int where 79 <= it <= 81
type Rows = Int where 17 <= it <= 25

// Random keys would hardly ever solve a trench, so `solve` lays as little of the trail as works.
type Action =
  | lay(Direction)
  | lift
  | clear
  | replay
  | beat
  | hint
  | enter
  | replace
  | take_back
  | solve
  | tab
  | digit(Level)
  | visit(Level)
  | shrink
  | resize(Columns, Rows)

type Actions = List<Action> where it.size <= 40

test "the screen agrees with a plain model, whatever the player does" (
  level: Level,
  seed: u32,
  actions: Actions,
) {
  var both = Comparison(level, seed)
  both.draw()
  for action in actions {
    keys: Text = match action {
      :lay(direction) => letters([direction])
      :lift => "u"
      :clear => "c"
      :replay => " "
      :hint => "h"
      :enter => "\r"
      :replace => "n"
      :take_back => "z"
      :tab => "\t"
      :digit(number) => "{number}"
      :visit(number) => if both.model.is_page_open { "{number}" } else { "\t{number}" }
      :solve => {
        var pieces = 1
        while not both.model.is_solved_by(both.model.trail[..pieces]) { pieces += 1 }
        "c{both.model.trail[..pieces]}"
      }
      :beat => {
        both.game.session.advance(replay_beat)
        both.model.pass_a_beat()
        ""
      }
      :shrink => {
        both.game.resize_without_drawing((40, 10))
        expect both.game.draw().contains("Make the terminal")
        both.resize_without_drawing((80, 24))
        ""
      }
      :resize(columns, rows) => {
        both.resize_without_drawing((columns, rows))
        ""
      }
    }

    both.press(keys)
  }

  both.resize_without_drawing((80, 24))
  both.draw()
}

test "z does as the model says, whichever two keys came before it" {
  keys = ["a", "s", "u", "c", " ", "h", "n", "\r", "z", "\t", "\t1"]
  var both = Comparison()
  both.press(each("aw", "awdw", "hhhaw"))
  both.press("{each(keys)}{each(keys)}z")
  both.press("z")
}

test "a key behind Enter does as the model says, whether or not the next trench fits" {
  level = each(1..=last_level)
  var both = Comparison(level)
  both.resize_without_drawing((80, both.model.needed_rows()))
  both.press("{both.model.trail}\r{each("w", "a", "s", "d", "h", "n")}")
  both.resize_without_drawing((80, 24))
  both.draw()
}

test "every key does as the model says in a solved trench, with or without pieces to spare" {
  (level, seed, tunnel) = each((1, 1, "awdw"), (2, 3, "ssdww"), (8, 4, "wwwaaassdsddssawwdwwaw"))
  var both = Comparison(level, u32(seed))
  both.press("{tunnel}{each("", " ", "h")}")
  expect both.model.is_solved_by(both.model.tunnel)
  both.press(each("w", "a", "s", "d", "u", "c", " ", "h", "n", "\r"))
  both.press("\r")
}

test "of all the tunnels that four keys lay, Enter takes just those that restore the layers" {
  var both = Comparison()
  for _ in 0..4 { both.press(each("w", "a", "s", "d")) }
  both.press("\r")
}
