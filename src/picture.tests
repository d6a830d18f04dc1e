import colors { ColorSupport }
import extra/tui
import ./attempt { Attempt }
import ./levels { Level, make_trench }
import ./helpers/sketch { steps }

// The mole is in the middle, with room on every side.
fn open_wall() -> Wall {
  wall = Wall.undisturbed(3, [Place { column: 6, row: 2 }], 3)
  wall.step(:down) else panic("the step is legal")
}

// Leaves out the grass, and shows the seams as spaces so that the tunnel stands out.
fn drawing(wall: Wall, tunnel: Str) -> List<Text> {
  text = paint(wall, steps(tunnel)).text().replace("▄", " ").replace("▀", " ")
  text.lines()[1..].map(line => copy line.trim_end())
}

test "a piece joins the square that it starts from to the next, in each direction" {
  expect drawing(open_wall(), "asdddwwa") == [
    "",
    "  ☼    ☼    ☼   ↓Ω↓ [ ☼━]━━☼    ☼",
    "                           ┃",
    "  Ω    Ω    Ω━━━o.o   Ω    Ω    Ω",
    "            ┃              ┃",
    "  †    †    †━━━━†━━━━†━━━━†   ▟█▙",
    "",
  ]
}

test "a find has arrows just when it's misplaced, and they point toward its own layer" {
  (home, symbol) = each((0, "☼"), (1, "Ω"), (2, "†"), (3, "¤"), (4, "◆"), (5, "@"))
  row = each(0..6)
  var frame = Frame.new((5, 14))
  paint_square(
    edit frame,
    Place { column: 0, row: i8(row) },
    :find(Layer.all[home]),
    each(false, true),
  )
  arrow = if row < home { "↓" } else if row > home { "↑" } else { "" }
  expect frame.text().trim() == "{arrow}{symbol}{arrow}"
}

data Cell { char: Char, style: Style }

// Gives the cells of a frame, row by row. All that a picture has is one cell wide.
fn cells(frame: Frame) -> List<List<Cell>> {
  frame.runs().map(runs => {
    runs.flat_map(run => run.text.char_list().map(char => Cell { char, style: run.style }))
  })
}

// Gives the cells as a terminal with this palette shows them, where two colors may become one.
fn cells_on_terminal(frame: Frame, palette: ColorSupport) -> List<List<Cell>> {
  var terminal = tui.Pane.new(80, 24, 0)
  for runs in frame.runs() { _ = terminal.push("{tui.format_runs(runs, palette)}\r\n") }
  cells(terminal.frame(0))
}

// Lists the column and row of each cell that has one of these characters.
fn cells_with(drawn: [List<Cell>], chars: [Char]) -> Set<(Int, Int)> {
  var found = Set<(Int, Int)>()
  for y, row in drawn {
    for x, cell in row {
      if chars.has(cell.char) { found.add((x, y)) }
    }
  }

  found
}

test "any tunnel is drawn where it goes, and nowhere else" (
  level: Level,
  seed: u32,
  moves: List<Direction>,
  follows_mole: Bool,  // Its tunnels are longer than random ones.
) {
  trench = make_trench(level, seed)
  attempt = Attempt.after_moves(trench, if follows_mole { trench.trail() } else { moves })
  wall = trench.muddled
  drawn = cells(paint(wall, attempt.tunnel))

  // Walk the tunnel in the picture's own cells, where squares are five across and two down.
  var x = 2 + 5 * Int(wall.mole.column), y = 2 + 2 * Int(wall.mole.row)
  var passed = Set.of([(x, y)]), shafts = Set<(Int, Int)>(), gaps = Set<(Int, Int)>()
  for piece in attempt.tunnel {
    (across, down) = match piece {
      :up => (0, -1)
      :down => (0, 1)
      :left => (-1, 0)
      :right => (1, 0)
    }

    if down != 0 {
      shafts.add((x, y + down))
    } else {
      gaps.extend([(x + 2 * across, y), (x + 3 * across, y)])
    }

    x += 5 * across
    y += 2 * down
    passed.add((x, y))
  }

  brackets = if attempt.tunnel.is_empty() {
    Set<(Int, Int)>()
  } else {
    Set.of([(x - 2, y), (x + 2, y)])
  }

  expect cells_with(drawn, ['[', ']']) == brackets
  expect cells_with(drawn, ['┃']) == shafts

  // A piece also runs up to a find that has no arrows, so only the cells between squares count.
  between = cells_with(drawn, ['━']).filter(((column, _)) => column % 5 is 0 | 4)
  expect between == gaps.difference(brackets)

  // A find that's at home, and so has no color of its own behind it, is dark just in the tunnel.
  for i, square in wall.squares {
    if square == :find(Layer.all[i / width]) {
      (column, row) = (2 + 5 * (i % width), 2 + 2 * (i / width))
      expect (drawn[row][column].style.background == dark) == passed.has((column, row))
    }
  }
}

const color_palettes: List<ColorSupport> = [:ansi16, :ansi256, :true_color]

// Lists what's drawn in the color of its own background. The half blocks of a seam are just
// scenery.
fn invisible_chars(frame: Frame, palette: ColorSupport) -> List<Char> {
  cells_on_terminal(frame, palette)
    .flat_map(row => row.filter(cell => cell.style.color == cell.style.background))
    .map(cell => cell.char)
    .filter(char => char is not ' ' | '▄')
}

test "whatever a square holds stands out from what's behind it, on any color terminal" {
  squares = [Square.stone, Square.mole] + Layer.all.map(layer => Square.find(layer))
  var frame = Frame.new((5, 14))
  paint_square(
    edit frame,
    Place { column: 0, row: i8(each(0..6)) },
    each(squares),
    each(false, true),
  )
  expect not frame.text().is_blank()
  expect invisible_chars(frame, each(color_palettes)) == []
}

test "all of a trench and its tunnel can be seen, on any color terminal" (level: Level, seed: u32) {
  trench = make_trench(level, seed)
  frame = paint(trench.muddled, trench.trail())
  for palette in color_palettes { expect invisible_chars(frame, palette) == [] }
}

test "every layer has earth of its own color, on any color terminal" {
  drawn = cells_on_terminal(paint(Wall.undisturbed(6, [], 3), []), each(color_palettes))
  earths = List.filled_by(6, row => drawn[2 + 2 * row][0].style.background)
  expect earths.all(earth => earths.count(other => other == earth) == 1)

  // Each seam is the line between two of them.
  for row in 1..6 {
    seam = drawn[1 + 2 * row][0].style
    expect (seam.background, seam.color) == (earths[row - 1], earths[row])
  }
}

test "the tunnel and a misplaced find stand out from the earth around them, on any color terminal" {
  row = each(0..6)
  (square, is_in_tunnel) = each(
    [(Square.mole, true)]
      + Layer.all.filter(layer => Int(layer) != row).map(layer => (Square.find(layer), false))
  )

  var frame = paint(Wall.undisturbed(6, [], 3), [])
  paint_square(edit frame, Place { column: 0, row: i8(row) }, square, is_in_tunnel)
  drawn = cells_on_terminal(frame, each(color_palettes))[2 + 2 * row]
  expect drawn[2].style.background != drawn[0].style.background
}

test "a stone in the Viking layer can be seen on a terminal with 16 colors" {
  stone = cells_on_terminal(paint(open_wall(), []), :ansi16)[6][32]
  expect stone.char == '█'
  expect stone.style.color != stone.style.background
}
