// The wall of a trench: a grid of squares, with one row for each layer of earth.

pub const width = 7

// From the surface down. A wall that isn't as deep as this has just the upper layers.
pub table Layer | title: Str | find: Str {
  modern        | "Modern"   | "bottle cap"
  tudor         | "Tudor"    | "horseshoe"
  viking        | "Viking"   | "sword"
  roman         | "Roman"    | "coin"
  ice_age       | "Ice Age"  | "flint"
  fossil        | "Fossil"   | "ammonite"
}

pub type Column = Int where 0 <= it < width
pub type Depth = Int where 1 <= it <= Layer.all.size

// A find is known by the layer that it came from. The mole's square holds no find.
pub type Square = stone | mole | find(Layer)

// Row 0 is just below the grass. A place may be outside the wall.
pub data Place { column: i8, row: i8 }

pub table Direction | across: i8 | downward: i8 {
  up                | 0          | -1
  down              | 0          | 1
  left              | -1         | 0
  right             | 1          | 0
}

pub table opposite(direction: Direction) -> Direction {
  :up    => :down
  :down  => :up
  :left  => :right
  :right => :left
}

pub fn Place.next(self, direction: Direction) -> Place {
  claim (result.column - @column, result.row - @row) == match direction {
    :up => (0, -1)
    :down => (0, 1)
    :left => (-1, 0)
    :right => (1, 0)
  }

  Place { column: @column + direction.across, row: @row + direction.downward }
}

// Lists the places in a wall of this depth.
pub fn places(depth: Depth) -> List<Place> {
  claim result.size == depth * width
  claim every i, place in result {
    0 <= place.column < width and place.row * width + place.column == i
  }

  List.filled_by(depth * width, i => Place { column: i8(i % width), row: i8(i / width) })
}

fn Place.index(self) -> Int { Int(@row) * width + Int(@column) }

// The squares are listed a row at a time, from the top left.
pub type Wall {
  pub readonly depth: Depth,
  pub readonly squares: List<Square>,
  pub readonly mole: Place,
}
  claim @squares.size == @depth * width
  claim 0 <= @mole.column < width and 0 <= @mole.row < @depth
  // There's exactly one mole.
  claim every i in 0..@squares.size { (@squares[i] is :mole) == (i == @mole.index()) }

// Returns the wall as it was before the mole moved, with the mole just below the grass. A stone
// that's outside the wall or in the mole's square is left out.
pub fn Wall.undisturbed(depth: Depth, stones: [Place], entrance: Column) -> Wall {
  claim result.is_in_order()
  claim result.depth == depth and result.mole == Place { column: i8(entrance), row: 0 }
  claim every i, place in places(depth) {
    (result.squares[i] is :stone) == (stones.has(place) and place != result.mole)
  }

  squares = List.filled_by(depth * width, i => {
    if i == entrance {
      Square.mole
    } else if stones.has(Place { column: i8(i % width), row: i8(i / width) }) {
      Square.stone
    } else {
      Square.find(Layer.all[i / width])
    }
  })

  Wall { depth, squares, mole: Place { column: i8(entrance), row: 0 } }
}

// Returns none outside the wall.
pub fn Wall.at(self, place: Place) -> Square? {
  claim (result is not none) == places(@depth).has(place)
  claim if result is some(square) { square == @squares[place.row * width + place.column] }

  prove if 0 <= place.column < width and 0 <= place.row < @depth {
    places(@depth)[place.index()] == place
  }

  if 0 <= place.column < width and 0 <= place.row < @depth { @squares[place.index()] } else { none }
}

// Returns how many rows lower a square's find belongs, which is negative if it belongs higher up.
// A square with no find gives 0.
pub fn Square.rows_from_home(self, row: Size) -> Int {
  claim if self is :find(layer) { Layer.all[row + result] == layer } else { result == 0 }

  if self is :find(layer) { Int(layer) - row } else { 0 }
}

// True if every find is in its own layer.
pub fn Wall.is_in_order(self) -> Bool {
  claim result == every i in 0..@squares.size {
    if @squares[i] is :find(layer) { Int(layer) * width <= i < (Int(layer) + 1) * width }
  }

  for i, square in @squares {
    if square.rows_from_home(i / width) != 0 { return false }
  }

  true
}

// The total of every find's distance from its own layer.
pub fn Wall.muddle(self) -> Int {
  claim result == muddle_of(@squares)

  var total = 0
  for i, square in @squares {
    invariant 0 <= total <= i * Layer.all.size and total == muddle_of(@squares[..i])

    total += square.rows_from_home(i / width).abs()
  }

  total
}

spec fn muddle_of(squares: [Square]) -> Int {
  claim result >= 0

  last = squares.last() else return 0
  muddle_of(squares[..squares.size - 1]) + distance(last, squares.size - 1)
}

// How many rows the find in the square at this index is from its own layer.
spec fn distance(square: Square, index: Int) -> Int {
  if square is :find(layer) { (Int(layer) - index / width).abs() } else { 0 }
}

// True if a layer has all of its own finds, and no others.
pub fn Wall.is_restored(self, layer: Layer) -> Bool {
  claim result == every i in 0..@squares.size {
    if @squares[i] is :find(home) {
      (home == layer) == (Int(layer) * width <= i < (Int(layer) + 1) * width)
    }
  }

  for i, square in @squares {
    if square is :find(home) and (home == layer) != (i / width == Int(layer)) { return false }
  }

  true
}

// So a player never sees a ✓ on every layer of an unsolved trench, or a ✗ on a solved one.
pub proof fn marks_agree_with_the_verdict(wall: Wall) {
  claim wall.is_in_order() == every row in 0..wall.depth { wall.is_restored(Layer.all[row]) }

  // A misplaced find spoils the layer that it's lying in.
  prove every i, square in wall.squares {
    if wall.is_restored(Layer.all[i / width]) { square.rows_from_home(i / width) == 0 }
  }
}

// Moves the mole one square, and kicks the find that was there into the square that it has left.
// Returns none if a stone or the edge of the wall is in the way.
pub fn Wall.step(self, direction: Direction) -> Wall? {
  claim (result is not none) == (@at(@mole.next(direction)) is some(:find(_)))
  claim if result is some(after) {
    after.depth == @depth
      and after.mole == @mole.next(direction)
      and (after.mole.column - @mole.column).abs() + (after.mole.row - @mole.row).abs() == 1
      and after.at(@mole) == @at(after.mole)
  }

  claim if result is some(after) {
    every place: Place {
      if place != @mole and place != after.mole { after.at(place) == @at(place) }
    }
  }

  entered = @mole.next(direction)
  if @at(entered) is not some(:find(_)) { return none }

  var squares = copy @squares
  squares.swap(@mole.index(), entered.index())
  Wall { depth: @depth, squares, mole: entered }
}

pub proof fn a_step_mends_one_row_at_most(wall: Wall, direction: Direction) {
  claim if wall.step(direction) is some(after) { after.muddle() >= wall.muddle() - 1 }

  after = wall.step(direction) else return
  muddle_after_two_changes(wall.squares, after.squares, wall.mole.index(), after.mole.index())
}

proof fn muddle_after_two_changes(before: [Square], after: [Square], first: Size, second: Size) {
  require before.size == after.size and first != second
  require every i in 0..before.size { i == first or i == second or after[i] == before[i] }
  claim muddle_of(after) - muddle_of(before)
    == change_at(before, after, first) + change_at(before, after, second)

  if before.is_empty() { return }
  muddle_after_two_changes(before[..before.size - 1], after[..after.size - 1], first, second)
}

spec fn change_at(before: [Square], after: [Square], i: Size) -> Int {
  if i < before.size and i < after.size {
    distance(after[i], i) - distance(before[i], i)
  } else {
    0
  }
}
