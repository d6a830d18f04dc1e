// Finds out how few pieces can solve a trench.
import ./attempt { restores_layers }
import ./route { a_step_can_be_undone, followed, routes_join }
import ./trench { Trench }
import ./wall { Direction, Wall, a_step_mends_one_row_at_most, opposite }

// True if this tunnel solves the trench, and no shorter one does.
pub spec fn is_shortest(trench: Trench, tunnel: [Direction]) -> Bool {
  restores_layers(trench, tunnel) and every other: List<Direction> {
    if restores_layers(trench, other) { tunnel.size <= other.size }
  }
}

pub fn shortest_tunnel(trench: Trench) -> List<Direction> {
  claim never panics
  claim is_shortest(trench, result)

  var best = trench.trail()
  while tunnel_within(trench.muddled, best.size - 1) is some(shorter) { best = shorter }

  prove every other: List<Direction> {
    if restores_layers(trench, other) { best.size <= other.size }
  } by {
    every_route_is_covered(trench.muddled, other, best.size - 1)
  }

  best
}

// A tunnel that the search has still to go on from, and the wall with that tunnel undone.
data Branch { tunnel: List<Direction>, undone: Wall }

// Returns a tunnel of at most this many pieces that puts the wall in order, if there is one.
fn tunnel_within(wall: Wall, pieces: Size) -> List<Direction>? {
  claim never panics
  claim if result is some(tunnel) {
    tunnel.size <= pieces and followed(wall, tunnel) is some(undone) and undone.is_in_order()
  } else {
    not can_restore(wall, pieces, none)
  }

  var branches: List<Branch> = [Branch { tunnel: [], undone: wall }]
  while branches.pop() is some(branch) {
    invariant every each in branches { is_branch(each, wall, pieces) }
    invariant if can_restore(wall, pieces, none) {
      any each in branches { can_finish(each, pieces) }
    }

    if branch.undone.is_in_order() { return branch.tunnel }
    branches.append(branch.onward(pieces))
  }

  none
}

// Returns the branches with one more piece that may still be finished within `pieces`.
fn Branch.onward(self, pieces: Size) -> List<Branch> {
  claim never panics
  claim every next in result {
    next.tunnel.size <= pieces
      and next.tunnel.last() is some(direction)
      and next.tunnel == @tunnel + [direction]
      and @undone.step(direction) == next.undone
  }

  claim if can_finish(self, pieces) and not @undone.is_in_order() {
    any next in result { can_finish(next, pieces) }
  }

  var onward = List<Branch>()
  for done, direction in Direction.all {
    invariant every tried in Direction.all[..done] {
      if @tunnel.last() != opposite(tried)
          and @undone.step(tried) is some(after)
          and can_restore(after, pieces - @tunnel.size - 1, tried) {
        any next in onward { can_finish(next, pieces) }
      }
    }

    if @tunnel.last() == opposite(direction) { continue }
    undone = @undone.step(direction) else continue

    // A piece moves one find by one row at most, so most branches end here.
    proof muddle_takes_pieces(undone, pieces - @tunnel.size - 1, direction)
    if undone.muddle() >= pieces - @tunnel.size { continue }
    onward.push(Branch { tunnel: @tunnel + [direction], undone })
  }

  onward
}

spec fn is_branch(branch: Branch, wall: Wall, pieces: Int) -> Bool {
  branch.tunnel.size <= pieces and followed(wall, branch.tunnel) == branch.undone
}

spec fn can_finish(branch: Branch, pieces: Int) -> Bool {
  can_restore(branch.undone, pieces - branch.tunnel.size, branch.tunnel.last())
}

// True if at most this many more pieces can put the wall in order, without ever turning straight
// back. `last` is the piece before them.
spec fn can_restore(wall: Wall, pieces: Int, last: Direction?) -> Bool {
  if pieces <= 0 { return pieces == 0 and wall.is_in_order() }
  wall.is_in_order() or any direction in Direction.all {
    last != opposite(direction)
      and wall.step(direction) is some(after)
      and can_restore(after, pieces - 1, direction)
  }
}

proof fn muddle_takes_pieces(wall: Wall, pieces: Int, last: Direction?) {
  claim if can_restore(wall, pieces, last) { wall.muddle() <= pieces }

  if pieces <= 0 { return }
  prove every direction in Direction.all {
    if wall.step(direction) is some(after) and can_restore(after, pieces - 1, direction) {
      wall.muddle() <= pieces
    }
  } by {
    a_step_mends_one_row_at_most(wall, direction)
    if wall.step(direction) is some(after) { muddle_takes_pieces(after, pieces - 1, direction) }
  }
}

proof fn more_pieces_do_no_harm(wall: Wall, pieces: Int, last: Direction?) {
  claim if can_restore(wall, pieces, last) { can_restore(wall, pieces + 1, last) }

  if pieces <= 0 { return }
  prove every direction in Direction.all {
    if wall.step(direction) is some(after) and can_restore(after, pieces - 1, direction) {
      can_restore(after, pieces, direction)
    }
  } by {
    if wall.step(direction) is some(after) { more_pieces_do_no_harm(after, pieces - 1, direction) }
  }
}

// Turning straight back only cancels a piece, so the search misses nothing by leaving that out.
proof fn every_route_is_covered(wall: Wall, route: [Direction], pieces: Int) {
  claim if route.size <= pieces and followed(wall, route) is some(after) and after.is_in_order() {
    can_restore(wall, pieces, none)
  }

  first = route.first() else return
  routes_join(wall, [first], route[1..])
  next = wall.step(first) else return
  every_route_is_covered(next, route[1..], pieces - 1)
  a_step_back_is_covered(wall, first, pieces)
}

proof fn a_step_back_is_covered(wall: Wall, first: Direction, pieces: Int) {
  claim if wall.step(first) is some(next) and can_restore(next, pieces - 1, none) {
    can_restore(wall, pieces, none)
  }

  next = wall.step(first) else return

  // A tunnel that turns straight back is at `wall` again, with two pieces fewer.
  a_step_can_be_undone(wall, first)
  more_pieces_do_no_harm(wall, pieces - 2, opposite(first))
  more_pieces_do_no_harm(wall, pieces - 1, opposite(first))
  prove if can_restore(next, pieces - 1, none) {
    can_restore(next, pieces - 1, first) or can_restore(wall, pieces - 2, opposite(first))
  }
}
