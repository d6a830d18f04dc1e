import ./attempt { Attempt }
import ./helpers/sketch { sketch }

test "every trench follows its level's plan, and its trail solves it" (level: Level, seed: u32) {
  trench = make_trench(level, seed)
  plan = plans[level - 1]
  expect trench.muddled.depth == plan.depth and trench.limit() == plan.steps
  expect trench.muddled.squares.count(square => square is :stone) == plan.stones
  expect not Attempt.new(trench).is_accepted()

  // No piece of the trail cancels another.
  solved = Attempt.after_moves(trench, trench.trail())
  expect solved.is_accepted() and solved.tunnel == trench.trail()
}

// Counts the times that the mole entered a square that it had been in before.
fn crossings(trench: Trench) -> Int {
  var wall = trench.undisturbed, seen = Set.of([trench.undisturbed.mole])
  for direction in trench.journey {
    wall = wall.step(direction) else panic("the journey is legal")
    seen.add(wall.mole)
  }

  trench.journey.size + 1 - seen.size
}

test "moles cross their own tunnels from the fourth level on, and never before it" {
  level = each(1..=last_level)
  trenches = List.filled_by(20, seed => make_trench(level, u32(seed)))
  expect trenches.any(trench => crossings(trench) > 0) == (level >= 4)
}

test "a seed repeats its trench, and other seeds give other trenches" {
  level = each(1..=last_level)
  expect make_trench(level, 7) == make_trench(level, 7)
  expect Set.of(List.filled_by(10, seed => sketch(make_trench(level, u32(seed)).muddled))).size
    == 10
}

test "a trench has a clue for at least every third piece" {
  trench = make_trench(each(1..=last_level), u32(each(0..10)))
  expect trench.muddled.muddle() * 3 >= trench.limit()
}

// Players pass seeds on, so a change to the plans or to how journeys are drawn has to be meant.
test "a level and a seed give the trench that they always have" {
  expect List.filled_by(last_level, i => sketch(make_trench(i + 1, 5).muddled)) == [
    "1#00000 2m1111# 2122222",
    "#0#0101 111#20m 2222212",
    "100#000 2#1211# 2313#22 332m333",
    "10m0000 211011# 31#2222 32#33#3",
    "110000# 2011111 3m#2222 324##33 #434444",
    "10100#0 0221111 1232232 ##32#43 444#4m4",
    "#10m0#0 2111011 2322221 3343332 ##54434 5#5545#",
    "#10000# 1211#1m 2322221 4333243 5##3#53 5554#54",
  ]
}
