import ./helpers/sketch { sketch, small_wall }

test "an undisturbed wall has every find in its own layer" {
  expect sketch(small_wall()) == "0m00000 11#1111 2222222"
  expect small_wall().is_in_order()
}

test "a stone can't take the mole's square" {
  expect sketch(Wall.undisturbed(1, [Place { column: 0, row: 0 }], 0)) == "m000000"
}

test "there are no squares outside the wall" {
  (column, row) = each((-1, 1), (7, 1), (0, -1), (0, 3))
  expect small_wall().at(Place { column: i8(column), row: i8(row) }) is none
}

test "older layers lie deeper" {
  expect Layer.all.map(layer => "{layer.title} {layer.find}").join(", ")
    == "Modern bottle cap, Tudor horseshoe, Viking sword, Roman coin, Ice Age flint, Fossil ammonite"
}

test "a layer isn't restored while it has a stranger, or lacks a find of its own" {
  // The top layer has a Tudor find, and the Tudor layer has only its own but lacks that one.
  wall = small_wall().step(:down) else panic("the step is legal")
  expect sketch(wall) == "0100000 1m#1111 2222222"
  expect Layer.all[..3].map(layer => wall.is_restored(layer)) == [false, false, true]
}
