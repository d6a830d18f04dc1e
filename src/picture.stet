// Paints a wall of earth. Nothing is told by color alone.
import extra/tui { Color, Frame, Style }
import ./wall { Layer, Place, Square, Wall, places, width }

// A square is a token three cells wide, with a cell of earth on each side and a row above and
// below.
const square_columns = 5
pub const picture_columns = width * square_columns

const sky = Color.numbered(153)
const grass = Color.numbered(64)
const dark = Color.numbered(233)

data Look { symbol: Str, earth: Color, ink: Color }

table look(layer: Layer) -> Look {
  :modern  => Look { symbol: "☼", earth: :numbered(58), ink: :numbered(156) }
  :tudor   => Look { symbol: "Ω", earth: :numbered(94), ink: :numbered(222) }
  :viking  => Look { symbol: "†", earth: :numbered(238), ink: :numbered(117) }
  :roman   => Look { symbol: "¤", earth: :numbered(88), ink: :numbered(216) }
  :ice_age => Look { symbol: "◆", earth: :numbered(60), ink: :numbered(255) }
  :fossil  => Look { symbol: "@", earth: :numbered(53), ink: :numbered(219) }
}

// The grass takes two rows, and each layer has a row of squares and a seam below it.
pub fn picture_rows(wall: Wall) -> Int { 2 + 2 * wall.depth }

// Returns the column and row of the middle of a square.
fn center(place: Place) -> (Int, Int) {
  (Int(place.column) * square_columns + 2, 2 + 2 * Int(place.row))
}

pub fn paint(wall: Wall) -> Frame {
  var frame = Frame.new((picture_columns, picture_rows(wall)))
  paint_earth(edit frame, wall)
  for i, place in places(wall.depth) { paint_square(edit frame, place, wall.squares[i]) }

  frame
}

fn paint_earth(edit frame: Frame, wall: Wall) {
  frame.put(0, 0, "▂▃▂▁▂▂▃▁▂▄▂▁▃▂▂▁▂▃▂▂▁▃▄▂▁▂▂▃▁▂▃▂▁▂▂", Style { color: grass, background: sky })
  var above = grass
  for row, layer in Layer.all[..wall.depth] {
    earth = look(layer).earth
    frame.put(0, 1 + 2 * row, "▄".repeat(picture_columns), Style {
      color: earth,
      background: above,
    })

    frame.put(0, 2 + 2 * row, " ".repeat(picture_columns), Style { background: earth })
    above = earth
  }

  frame.put(0, 1 + 2 * wall.depth, "▀".repeat(picture_columns), Style { color: above })
}

fn paint_square(edit frame: Frame, place: Place, square: Square) {
  (column, row) = center(place)
  earth = look(Layer.all[Int(place.row)]).earth
  (token, style) = match square {
    :stone => ("▟█▙", Style { color: :numbered(247), background: earth })
    :mole => ("o.o", Style { color: :numbered(218), background: dark, bold: true })
    :find(layer) => (" {look(layer).symbol} ", Style { color: look(layer).ink, background: earth })
  }

  frame.put(column - 1, row, token, style)
}
