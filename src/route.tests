import ./helpers/sketch { sketch, steps }
import ./wall { Place }

// 0m00000
// 11#1111
// 2222222
fn small_wall() -> Wall { Wall.undisturbed(3, [Place { column: 2, row: 1 }], 1) }

fn after(letters: Str) -> Text? {
  follow(small_wall(), steps(letters)).map(wall => sketch(wall))
}

test "each find is kicked into the square that the mole has just left" {
  expect after("d") == "0100000 1m#1111 2222222"
  expect after("dd") == "0100000 12#1111 2m22222"
  expect after("ddrru") == "0100000 12#m111 2221222"
}

test "a find is kicked again when the route crosses itself" {
  expect after("dlur") == "1m00000 01#1111 2222222"
  expect after("ddlurul") == "m000000 21#1111 1222222"
}

test "stones and edges block a route, even if it would end somewhere free" {
  expect after(each("dr", "u", "ll", "ddd", "rrrrrr", "drr", "ud", "dll")) is none
}

test "retracing a journey puts the wall back" {
  journey = steps("ddlurul")
  expect retrace(journey) == steps("rdldruu")
  muddled = follow(small_wall(), journey) else panic("the journey is legal")
  expect not muddled.is_in_order()
  expect follow(muddled, retrace(journey)) == small_wall()
}
