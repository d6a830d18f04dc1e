// What the screen shows. Nothing here changes the game.
import extra/term_ui as ui
import extra/tui { Frame, Run, Style }
import ./app { App }
import ./attempt { Attempt }
import ./levels { Level, last_level, mole_may_cross }
import ./notebook { most_stars }
import ./picture { picture_columns, picture_rows }
import ./wall { Direction, Layer, opposite }

// The layers' names stand between the two views.
const gutter_columns = 10
const second_view_column = picture_columns + gutter_columns
const screen_columns = second_view_column + picture_columns

// The rows that the screen needs, apart from the pictures.
const text_rows = 10

// The hints line up under the pieces.
const label_columns = 14

const bold = Style { bold: true }
const dim = Style { dim: true }
const good = Style { color: :green, bold: true }
const gold = Style { color: :yellow }
const warning = Style { color: :yellow, bold: true }

table arrow(direction: Direction) -> Str {
  :up    => "↑"
  :down  => "↓"
  :left  => "←"
  :right => "→"
}

fn needed_rows(app: App) -> Int { picture_rows(app.attempt.trench.muddled) + text_rows }

// A view with squares cut off would be a different puzzle.
pub fn fits(app: App, columns: Int, rows: Int) -> Bool {
  columns >= screen_columns and rows >= needed_rows(app)
}

pub fn ask_for_room(app: App) {
  ui.text("Make the terminal at least {screen_columns} by {needed_rows(app)}, or press q to quit.")
}

pub fn draw(app: App) {
  ui.row(height: :fill, () => {
    ui.spacer()
    ui.column(width: :fixed(screen_columns), () => {
      top_line(app)
      ui.label("")
      if app.is_page_open { notebook_page(app) } else { trench_screen(app) }
    })

    ui.spacer()
  })
}

// Goes over whichever screen is showing, in a corner that the key help leaves free.
pub fn warn_not_saved() {
  ui.overlay(:bottom_right, () => ui.label(" Not saved", style: warning))
}

fn top_line(app: App) {
  ui.row(() => {
    ui.label("Where the Mole Went", style: bold, width: :fill)
    stars = "★".repeat(app.stars()) + "☆".repeat(most_stars - app.stars())
    ui.label("{stars}  ", style: gold)
    ui.label("Level {app.level} of {last_level}, seed {app.seed}", style: dim)
  })
}

fn notebook_page(app: App) {
  ui.label("Field notebook", style: bold)
  for level in 1..=last_level { level_line(app, level) }
  ui.label("")
  ui.label("A solved tunnel earns three stars if no shorter one solves the trench, or else")
  ui.label("two. It earns only one if you've ever taken a hint in that trench.")
  ui.label("Each trench keeps the most stars that it has earned.")
  ui.spacer()
  key_help([("1 to 8", "go to that level"), ("Tab", "close the notebook"), ("q", "quit")])
}

fn level_line(app: App, level: Level) {
  tally = app.notebook.tally(level)
  solved = "{tally.solved} solved".pad_start(15)
  stars = "{tally.stars}".pad_start(9) + if tally.stars == 1 { " star " } else { " stars" }
  (mark, style) = if level == app.level { (">", bold) } else { (" ", Style {}) }
  seed = app.notebook.last_seed(level).map(last => "     seed {last}")
  ui.label("{mark} Level {level}{solved}{stars}{seed else ""}", style: style)
}

fn trench_screen(app: App) {
  ui.canvas(height: :fixed(1 + picture_rows(app.attempt.trench.muddled)), (edit frame) => {
    both_views(edit frame, app)
  })

  pieces(app)
  paw_prints(app)
  ui.label("")
  ui.styled_text([message(app)])
  ui.spacer()
  key_help([
    ("Arrows", "lay a piece"),
    ("Backspace", "lift one"),
    ("c", "clear"),
    ("z", "take back"),
    ("Tab", "notebook"),
  ])
  key_help([
    ("Space", "watch it undone"),
    ("h", "hint (costs stars)"),
    ("n", "new trench"),
    ("q", "quit"),
  ])
}

fn both_views(edit frame: Frame, app: App) {
  frame.put(0, 0, "As it was found", bold)
  frame.put_frame(0, 1, picture.paint(app.attempt.trench.muddled, app.attempt.tunnel))

  undone = app.second_view()
  heading = if app.replayed is some(done) {
    "Undoing your tunnel: {done} of {app.attempt.tunnel.size}"
  } else {
    "With your tunnel undone"
  }

  frame.put(second_view_column, 0, heading, bold)
  frame.put_frame(second_view_column, 1, picture.paint(undone, []))
  for row, layer in Layer.all[..undone.depth] {
    name = layer.title.pad_end(gutter_columns - 3)
    (mark, style) = if undone.is_restored(layer) { ("✓", good) } else { ("✗", warning) }
    frame.put_row(picture_columns + 1, 1 + picture.layer_row(row), [
      Run { text: "{name} " },
      Run { text: mark, style },
    ])
  }
}

fn pieces(app: App) {
  laid = app.attempt.tunnel.size
  limit = app.attempt.trench.limit()
  ui.styled_text([
    Run { text: "Pieces {laid}/{limit}".pad_end(label_columns) },
    Run { text: arrows(app.attempt.tunnel), style: bold },
    Run { text: "· ".repeat(limit - laid), style: dim },
  ])
}

fn paw_prints(app: App) {
  if app.hints() == 0 { return ui.label("") }
  prints = arrows(app.attempt.trench.trail()[..app.hints()])
  ui.label("Paw prints".pad_end(label_columns) + prints, style: Style { color: :cyan })
}

fn arrows(route: [Direction]) -> Text { route.map(direction => "{arrow(direction)} ").join("") }

fn introduction(level: Level) -> Str {
  if mole_may_cross(level) {
    """
      This mole may have crossed its own tunnel, and kicked some finds more than once.
      Lay the tunnel backward, from where it sleeps. Yours may cross itself too.
      """
  } else {
    """
      Each time the mole (o.o) entered a square, it kicked that square's find back
      into the one it had just left. Lay its tunnel backward, from where it sleeps.
      """
  }
}

fn message(app: App) -> Run {
  if app.attempt.is_accepted() {
    next = if app.level == last_level {
      "That was the last level! Press Enter for another like it."
    } else {
      "Press Enter for the next level."
    }

    shorter =
      app.fewer_pieces().map(fewest => " It can be done in {fewest.with_noun("piece", "pieces")}.")
    return Run {
      text: "Solved! Every find is back in its own layer.{shorter else ""}\n{next}",
      style: good,
    }
  }

  if app.outcome is some(:hit_stone) {
    return Run { text: "A stone is in the way.", style: warning }
  }

  if app.outcome is some(:hit_edge) {
    return Run { text: "The trench ends there.", style: warning }
  }

  if app.attempt.tunnel.size == app.attempt.trench.limit() {
    return Run { text: "You're out of pieces. Lift some, and try another way.", style: warning }
  }

  Run { text: describe_last_piece(app.attempt) else introduction(app.level) }
}

// Says what undoing the last piece does to the find that it moves.
fn describe_last_piece(attempt: Attempt) -> Text? {
  direction = try attempt.tunnel.last()
  undone = attempt.undone()
  landing = undone.mole.next(opposite(direction))
  some(:find(layer)) = undone.at(landing) else panic("the mole has just kicked a find there")
  before = (Int(layer) - undone.mole.row).abs()
  after = (Int(layer) - landing.row).abs()
  what_happens = if after == before {
    "slides along, and stays as deep as it was"
  } else if after == 0 {
    "goes back to its own layer"
  } else if after < before {
    "moves closer to its own layer"
  } else {
    "moves away from its own layer"
  }

  "The {layer.title} {layer.find} {what_happens}."
}

// The library's help would list each arrow and each alternative key by itself.
fn key_help(keys: [(Str, Str)]) {
  var runs = List<Run>()
  for (key, action) in keys {
    runs.push(Run { text: key, style: bold })
    runs.push(Run { text: " {action}  ", style: dim })
  }

  ui.styled_text(runs)
}
