// Writes walls and routes as text, so that a test can be read at a glance.
import ../wall { Direction, Place, Wall, width }

// Gives each find as its layer's number, a stone as # and the mole as m, with a space between rows.
pub fn sketch(wall: Wall) -> Text {
  rows = wall.squares.chunks(width).map(
    row => row
      .map(square => match square {
        :stone => "#"
        :mole => "m"
        :find(layer) => "{Int(layer)}"
      })
      .join("")
  )
  rows.join(" ")
}

// 0m00000
// 11#1111
// 2222222
pub fn small_wall() -> Wall { Wall.undisturbed(3, [Place { column: 2, row: 1 }], 1) }

// Every test writes a route as the keys that lay it.
table letter(direction: Direction) -> Char {
  :up    => 'w'
  :down  => 's'
  :left  => 'a'
  :right => 'd'
}

pub fn letters(route: [Direction]) -> Text { route.map(step => "{letter(step)}").join("") }

// Reads a route such as "ssaw".
pub fn steps(keys: Str) -> List<Direction> {
  keys.char_list().map(key => {
    Direction.all.first_where(each => letter(each) == key) else panic("it isn't a direction")
  })
}
