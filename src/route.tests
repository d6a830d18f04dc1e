import ./helpers/sketch { sketch, small_wall, steps }

fn after(letters: Str) -> Text? {
  follow(small_wall(), steps(letters)).map(wall => sketch(wall))
}

test "each find is kicked into the square that the mole has just left" {
  expect after("s") == "0100000 1m#1111 2222222"
  expect after("ss") == "0100000 12#1111 2m22222"
  expect after("ssddw") == "0100000 12#m111 2221222"
}

test "a find is kicked again when the route crosses itself" {
  expect after("sawd") == "1m00000 01#1111 2222222"
  expect after("ssawdwa") == "m000000 21#1111 1222222"
}

test "stones and edges block a route, even if it would end somewhere free" {
  expect after(each("sd", "w", "aa", "sss", "dddddd", "sdd", "ws", "saa")) is none
}

test "retracing a journey puts the wall back" {
  journey = steps("ssawdwa")
  expect retrace(journey) == steps("dsasdww")
  muddled = follow(small_wall(), journey) else panic("the journey is legal")
  expect not muddled.is_in_order()
  expect follow(muddled, retrace(journey)) == small_wall()
}
