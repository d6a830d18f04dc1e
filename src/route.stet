// Routes through a wall, and how to undo them.
//
// A step is undone by the opposite step: the mole backs into the square that it came from, and the
// find that it kicked there returns. So digging and undoing are both `follow`.
import ./wall { Direction, Wall, opposite }

// The wall after these steps, or none if one of them is blocked.
pub spec fn followed(wall: Wall, route: [Direction]) -> Wall? {
  last = route.last() else return wall
  (try followed(wall, route[..route.size - 1])).step(last)
}

// The same finds, each as many times, and every stone where it was.
pub spec fn has_same_contents(after: Wall, before: Wall) -> Bool {
  is_permutation(after.squares, before.squares)
    and after.squares.size == before.squares.size
    and every i in 0..before.squares.size {
      (after.squares[i] is :stone) == (before.squares[i] is :stone)
    }
}

// How many columns to the right, and how many rows down, a route ends from where it started.
pub spec fn offset(route: [Direction]) -> (Int, Int) {
  (route.sum(direction => direction.across), route.sum(direction => direction.downward))
}

// True if a route never comes back to a square, not even to its first.
pub spec fn never_crosses(route: [Direction]) -> Bool {
  every later in 0..=route.size {
    every earlier in 0..later { offset(route[..earlier]) != offset(route[..later]) }
  }
}

// Returns the wall after the mole has taken this route, or none if the route is blocked.
pub fn follow(wall: Wall, route: [Direction]) -> Wall? {
  claim result == followed(wall, route)
  claim if result is some(after) { has_same_contents(after, wall) }

  var current = wall
  for done, direction in route {
    invariant followed(wall, route[..done]) == current and has_same_contents(current, wall)

    proof routes_join(wall, route[..done + 1], route[done + 1..])
    current = try current.step(direction)
  }

  current
}

// Returns the route that leads from the end of this one back to its start.
pub fn retrace(route: [Direction]) -> List<Direction> {
  route.reversed().map(direction => opposite(direction))
}

pub proof fn a_step_can_be_undone(wall: Wall, direction: Direction) {
  claim if wall.step(direction) is some(after) { after.step(opposite(direction)) == wall }
}

pub proof fn retracing_undoes_a_journey(wall: Wall, journey: [Direction]) {
  claim if followed(wall, journey) is some(after) { followed(after, retrace(journey)) == wall }

  last = journey.last() else return
  earlier = journey[..journey.size - 1]
  before = followed(wall, earlier) else return
  after = before.step(last) else return
  retracing_undoes_a_journey(wall, earlier)
  a_step_can_be_undone(before, last)
  prove retrace(journey) == [opposite(last)] + retrace(earlier)
  routes_join(after, [opposite(last)], retrace(earlier))
}

pub proof fn routes_join(wall: Wall, first: [Direction], second: [Direction]) {
  claim followed(wall, first + second)
    == if followed(wall, first) is some(between) { followed(between, second) } else { none }

  if not second.is_empty() { routes_join(wall, first, second[..second.size - 1]) }
}
