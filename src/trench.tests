import ./helpers/sketch { sketch, small_wall, steps }

test "a trench has the muddled wall, a limit and the way back" {
  trench = Trench.dig(small_wall(), steps("ssddw")) else panic("the journey is legal")
  expect sketch(trench.muddled) == "0100000 12#m111 2221222"
  expect trench.limit() == 5 and trench.trail() == steps("saaww")
}

test "a blocked journey makes no trench" { expect Trench.dig(small_wall(), steps("sd")) is none }

test "a journey that leaves the layers in order makes no trench" {
  expect Trench.dig(small_wall(), steps(each("", "dd", "sw"))) is none
}

test "a wall that's already muddled makes no trench" {
  muddled = follow(small_wall(), steps("s")) else panic("the step is legal")
  expect Trench.dig(muddled, steps("s")) is none
}
