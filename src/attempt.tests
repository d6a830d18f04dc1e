import ./helpers/sketch { sketch, small_wall, steps }

fn trench_after(journey: Str) -> Trench {
  Trench.dig(small_wall(), steps(journey)) else panic("the journey is legal")
}

// 0100000
// 12#m111
// 2221222
fn after_laying(tunnel: Str) -> Attempt {
  Attempt.after_moves(trench_after("ssddw"), steps(tunnel))
}

test "the mole's own trail is accepted, but not until its last piece" {
  expect after_laying("saaww").is_accepted()
  expect not after_laying(each("", "s", "saaw", "wwwww", "waaas")).is_accepted()
}

test "a tunnel that the mole didn't take is accepted if it restores the layers" {
  // The mole went along the top before it dug down, and that left no trace.
  trench = trench_after("ddds")
  expect trench.trail() == steps("waaa")
  expect Attempt.after_moves(trench, steps(each("w", "wd", "wdd", "waa"))).is_accepted()
}

test "a stone, an edge and the limit each refuse a piece" {
  (tunnel, direction, outcome) = each(
    ("", Direction.left, Outcome.hit_stone),
    ("w", Direction.up, Outcome.hit_edge),
    ("ddd", Direction.right, Outcome.hit_edge),
    ("dddwa", Direction.left, Outcome.out_of_pieces),
  )

  var attempt = after_laying(tunnel)
  expect attempt.extend(direction) == outcome and attempt.tunnel == steps(tunnel)
}

test "going straight back lifts a piece, even when there are none left" {
  var attempt = after_laying("dddwa")
  expect attempt.extend(:right) == :lifted and attempt.tunnel == steps("dddw")
}

test "lifting every piece leaves the wall as it was found" {
  var attempt = after_laying("saa")
  for _ in 0..4 { attempt.lift() }
  expect attempt.tunnel.is_empty() and sketch(attempt.undone()) == "0100000 12#m111 2221222"
}

// Plays the tunnel as the mole would have dug it, from its far end to the sleeping mole, in the
// words of the spec. `wall` is a sketch, in which a row and its space take eight bytes.
fn dig_in_sketch(wall: Str, tunnel: [Direction]) -> Text {
  var squares = copy wall.bytes
  var mole = squares.find('m') else panic("there's a mole")
  for piece in reverse tunnel {
    just_left = mole
    mole += match piece {
      :up => 8
      :down => -8
      :left => 1
      :right => -1
    }

    expect squares[mole].is_digit()
    squares[just_left] = squares[mole]
    squares[mole] = 'm'
  }

  squares.into_text() else panic("a sketch is ASCII")
}

// A choice of none lifts a piece.
test "digging the tunnel through the undone wall gives the muddled one" (
  choices: List<Direction?>,
) {
  var attempt = Attempt.new(trench_after("ssawdwassdddwwd"))
  for choice in choices.first_items(60) {
    if choice is some(direction) { _ = attempt.extend(direction) } else { attempt.lift() }
    expect dig_in_sketch(sketch(attempt.undone()), attempt.tunnel) == sketch(attempt.trench.muddled)
  }
}
