// Writes walls as text, so that a test can be read at a glance.
import ../wall { Direction, Wall, width }

// Gives each find as its layer's number, a stone as # and the mole as m, with a space between rows.
pub fn sketch(wall: Wall) -> Text {
  rows = wall.squares.chunks(width).map(
    row => row
      .map(square => match square {
        :stone => "#"
        :mole => "m"
        :find(layer) => "{Int(layer)}"
      })
      .join("")
  )
  rows.join(" ")
}

// Reads a route such as "ddlu", by each direction's first letter.
pub fn steps(letters: Str) -> List<Direction> {
  letters.bytes.map(letter => {
    Direction.all.first_where(each => each.name[0] == letter) else panic("it isn't a direction")
  })
}

table letter(direction: Direction) -> Char {
  :up    => 'w'
  :down  => 's'
  :left  => 'a'
  :right => 'd'
}

// Writes a route as the keys that lay it.
pub fn letters(route: [Direction]) -> Text { route.map(step => "{letter(step)}").join("") }
