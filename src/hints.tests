// Paw prints. What they cost is in stars.tests.
import ./helpers/game { screen_after }

test "each h gives away one more step of the trail, and leaves the tunnel alone" {
  expect not screen_after("").contains("Paw prints")
  expect screen_after("whh").contains("Pieces 1/4    ↑ · · ·\nPaw prints    ← ↑\n")
  expect screen_after("hhhhhh").contains("Paw prints    ← ↑ → ↑\n")
}

test "hints outlast a cleared tunnel, and don't go with the player to another trench" {
  expect screen_after("hac").contains("Paw prints    ←\n")
  expect not screen_after(each("hn", "hawdw\r")).contains("Paw prints")
}
