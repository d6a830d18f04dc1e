// The player's tunnel through a trench, and what undoing it does.
import ./route { follow, followed, has_same_contents }
import ./trench { Trench }
import ./wall { Direction, Wall, opposite }

// The tunnel starts at the sleeping mole, and leads back the way that it's thought to have come.
pub type Attempt { pub readonly trench: Trench, pub readonly tunnel: List<Direction> }
  claim @tunnel.size <= @trench.limit()
  claim followed(@trench.muddled, @tunnel) is not none

pub type Outcome = laid | lifted | hit_stone | hit_edge | out_of_pieces

pub fn Attempt.new(take trench: Trench) -> Attempt {
  claim result.trench == trench and result.tunnel.is_empty()

  Attempt { trench, tunnel: [] }
}

// Puts back a tunnel that was laid earlier. Returns none if it's blocked or over the limit.
pub fn Attempt.resume(take trench: Trench, take tunnel: List<Direction>) -> Attempt? {
  claim never panics
  claim (result is not none)
    == (tunnel.size <= trench.limit() and followed(trench.muddled, tunnel) is not none)
  claim if result is some(attempt) { attempt.trench == trench and attempt.tunnel == tunnel }

  if tunnel.size > trench.limit() or follow(trench.muddled, tunnel) is none { return none }
  Attempt { trench, tunnel }
}

// Returns the wall with the whole tunnel undone.
pub fn Attempt.undone(self) -> Wall {
  claim never panics
  claim followed(@trench.muddled, @tunnel) == result
  claim has_same_contents(result, @trench.muddled)

  @partly_undone(@tunnel.size)
}

// Returns the wall with just the first pieces of the tunnel undone.
pub fn Attempt.partly_undone(self, pieces: Size) -> Wall {
  require pieces <= @tunnel.size
  claim never panics
  claim followed(@trench.muddled, @tunnel[..pieces]) == result
  claim has_same_contents(result, @trench.muddled)

  proof route.routes_join(@trench.muddled, @tunnel[..pieces], @tunnel[pieces..])
  follow(@trench.muddled, @tunnel[..pieces]) else panic("a tunnel is never blocked")
}

// This looks only at the finds, and never at the way that the mole really went.
pub fn Attempt.is_accepted(self) -> Bool {
  claim result == restores_layers(@trench, @tunnel)

  @undone().is_in_order()
}

pub spec fn restores_layers(trench: Trench, tunnel: [Direction]) -> Bool {
  tunnel.size <= trench.journey.size
    and followed(trench.muddled, tunnel) is some(undone)
    and undone.is_in_order()
}

// What comes of a move. Whether the trench is already solved has no part in it.
pub spec fn outcome_of(attempt: Attempt, direction: Direction) -> Outcome {
  if attempt.tunnel.last() == opposite(direction) { return :lifted }
  wall = attempt.undone()
  match wall.at(wall.mole.next(direction)) {
    none => :hit_edge
    some(:stone) => :hit_stone
    else => if attempt.tunnel.size < attempt.trench.journey.size { :laid } else { :out_of_pieces }
  }
}

// True if a move made just the change to the tunnel that its outcome reports.
pub spec fn is_move(
  before: Attempt,
  direction: Direction,
  outcome: Outcome,
  after: Attempt,
) -> Bool {
  after.trench == before.trench and match outcome {
    :laid => after.tunnel == before.tunnel + [direction]
    :lifted => before.tunnel == after.tunnel + [opposite(direction)]
    :hit_stone | :hit_edge | :out_of_pieces => after.tunnel == before.tunnel
  }
}

// Takes the end of the tunnel one square further. Going straight back would cancel the last piece,
// so that lifts it, and doesn't spend another.
pub fn Attempt.extend(edit self, direction: Direction) -> Outcome {
  claim never panics
  claim result == outcome_of(old self, direction) and is_move(old self, direction, result, self)

  // A legal step within the limit is never refused.
  claim if (old @tunnel).size < @trench.limit()
      and followed(@trench.muddled, old @tunnel + [direction]) is some(after) {
    (result is :laid | :lifted) and followed(@trench.muddled, @tunnel) == after
  }

  if @tunnel.last() == opposite(direction) {
    @lift()
    return :lifted
  }

  wall = @undone()
  square = wall.at(wall.mole.next(direction)) else return :hit_edge
  if square is :stone { return :hit_stone }
  if @tunnel.size == @trench.limit() { return :out_of_pieces }
  @tunnel.push(direction)
  :laid
}

// Takes up the last piece, if there is one.
pub fn Attempt.lift(edit self) {
  claim @trench == old @trench and @tunnel == (old @tunnel)[..max((old @tunnel).size - 1, 0)]

  _ = @tunnel.pop()
}

// Makes each move in turn, as a player would, so some may lift a piece or be refused. Tests lay
// their tunnels with this, and the game never calls it.
pub fn Attempt.after_moves(trench: Trench, moves: [Direction]) -> Attempt {
  // Any tunnel that works can be laid and is accepted, even in a trench that a test has dug by
  // hand.
  claim if restores_layers(trench, moves) { result.is_accepted() }

  var attempt = Attempt.new(trench)
  for done, direction in moves {
    invariant attempt.trench == trench and attempt.tunnel.size <= done
    invariant if restores_layers(trench, moves) {
      followed(trench.muddled, attempt.tunnel) == followed(trench.muddled, moves[..done])
    }

    proof route.routes_join(trench.muddled, moves[..done + 1], moves[done + 1..])
    _ = attempt.extend(direction)
  }

  attempt
}
