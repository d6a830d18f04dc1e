// Paints a wall of earth. Nothing is told by color alone.
import extra/tui { Color, Frame, Style }
import ./wall { Direction, Layer, Place, Square, Wall, places, width }

// A square is a token three cells wide, with a cell of earth on each side and a row above and
// below.
const square_columns = 5
pub const picture_columns = width * square_columns

const sky = Color.numbered(153)
const grass = Color.numbered(64)
const dark = Color.numbered(233)
const rock = Color.numbered(250)  // With 16 colors, a darker gray becomes the Modern layer's.
const burrow = Style { color: :numbered(230), background: dark, bold: true }

data Look { symbol: Str, earth: Color, ink: Color }

// With 16 colors, these earths become gray, yellow, red, blue, cyan and magenta.
table look(layer: Layer) -> Look {
  :modern  => Look { symbol: "☼", earth: :numbered(238), ink: :numbered(156) }
  :tudor   => Look { symbol: "Ω", earth: :numbered(94), ink: :numbered(222) }
  :viking  => Look { symbol: "†", earth: :numbered(88), ink: :numbered(117) }
  :roman   => Look { symbol: "¤", earth: :numbered(60), ink: :numbered(216) }
  :ice_age => Look { symbol: "◆", earth: :numbered(23), ink: :numbered(255) }
  :fossil  => Look { symbol: "@", earth: :numbered(53), ink: :numbered(219) }
}

// The grass takes two rows, and each layer has a row of squares and a seam below it.
pub fn picture_rows(wall: Wall) -> Int { 2 + 2 * wall.depth }

// Returns the picture's row for a row of squares.
pub fn layer_row(row: Int) -> Int { 2 + 2 * row }

// Returns the column and row of the middle of a square.
fn center(place: Place) -> (Int, Int) {
  (Int(place.column) * square_columns + 2, layer_row(Int(place.row)))
}

// The tunnel starts at the mole, and has to be a legal one.
pub fn paint(wall: Wall, tunnel: [Direction]) -> Frame {
  var frame = Frame.new((picture_columns, picture_rows(wall)))
  paint_earth(edit frame, wall)

  var passed: List<Place> = [wall.mole], end = wall.mole
  for direction in tunnel {
    end = end.next(direction)
    passed.push(end)
  }

  for place in passed {
    (column, row) = center(place)
    frame.put(column - 1, row, "   ", burrow)
  }

  for i, direction in tunnel { paint_piece(edit frame, passed[i], direction) }
  for i, place in places(wall.depth) {
    paint_square(edit frame, place, wall.squares[i], passed.has(place))
  }

  if not tunnel.is_empty() { paint_end(edit frame, end) }
  frame
}

fn paint_earth(edit frame: Frame, wall: Wall) {
  frame.put(0, 0, "▂▃▂▁▂▂▃▁▂▄▂▁▃▂▂▁▂▃▂▂▁▃▄▂▁▂▂▃▁▂▃▂▁▂▂", Style { color: grass, background: sky })
  var above = grass
  for row, layer in Layer.all[..wall.depth] {
    earth = look(layer).earth
    frame.put(0, layer_row(row) - 1, "▄".repeat(picture_columns), Style {
      color: earth,
      background: above,
    })

    frame.put(0, layer_row(row), " ".repeat(picture_columns), Style { background: earth })
    above = earth
  }

  frame.put(0, layer_row(wall.depth) - 1, "▀".repeat(picture_columns), Style { color: above })
}

fn paint_piece(edit frame: Frame, from: Place, direction: Direction) {
  (column, row) = center(from)
  match direction {
    :up => frame.put(column - 1, row - 1, " ┃ ", burrow)
    :down => frame.put(column - 1, row + 1, " ┃ ", burrow)
    :left => frame.put(column - 4, row, "━━━━", burrow)
    :right => frame.put(column + 1, row, "━━━━", burrow)
  }
}

fn paint_square(edit frame: Frame, place: Place, square: Square, is_in_tunnel: Bool) {
  (column, row) = center(place)
  ground = if is_in_tunnel { dark } else { look(Layer.all[Int(place.row)]).earth }
  match square {
    :stone => frame.put(column - 1, row, "▟█▙", Style { color: rock, background: ground })
    :mole => frame.put(column - 1, row, "o.o", Style { ..burrow, color: :numbered(218) })
    :find(layer) => {
      own = look(layer)
      distance = square.rows_from_home(Int(place.row))
      if distance == 0 {
        frame.put(column, row, own.symbol, Style { color: own.ink, background: ground })
      } else {
        // The arrows point toward the find's own layer.
        arrow = if distance > 0 { "↓" } else { "↑" }
        style = Style { color: dark, background: own.ink, bold: true }
        frame.put(column - 1, row, "{arrow}{own.symbol}{arrow}", style)
      }
    }
  }
}

// Brackets the square from which the next piece will be laid.
fn paint_end(edit frame: Frame, place: Place) {
  (column, row) = center(place)
  frame.put(column - 2, row, "[", burrow)
  frame.put(column + 2, row, "]", burrow)
}
