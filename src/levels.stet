// Makes up trenches, from easy to hard. This only proposes journeys, and `Trench.dig` checks them.
import random { Rng }
import ./route { never_crosses, offset }
import ./trench { Trench }
import ./wall { Depth, Direction, Place, Wall, opposite, places, width }

pub const last_level = 8
pub type Level = Int where 1 <= it <= last_level

data Plan { depth: Depth, stones: Size, steps: Size, may_cross: Bool }

const plans = [
  Plan { depth: 3, stones: 2, steps: 4, may_cross: false },
  Plan { depth: 3, stones: 3, steps: 7, may_cross: false },
  Plan { depth: 4, stones: 4, steps: 11, may_cross: false },
  Plan { depth: 4, stones: 4, steps: 10, may_cross: true },
  Plan { depth: 5, stones: 5, steps: 13, may_cross: true },
  Plan { depth: 5, stones: 5, steps: 16, may_cross: true },
  Plan { depth: 6, stones: 6, steps: 20, may_cross: true },
  Plan { depth: 6, stones: 7, steps: 24, may_cross: true },
]

// The player is warned on just these levels.
pub fn mole_may_cross(level: Level) -> Bool {
  claim result == (level >= 4)

  plans[level - 1].may_cross
}

// The most pieces that a tunnel may have on this level.
pub fn piece_limit(level: Level) -> Size { plans[level - 1].steps }

spec fn follows_plan(trench: Trench, plan: Plan) -> Bool {
  trench.undisturbed.depth == plan.depth
    and trench.journey.size == plan.steps
    and (plan.may_cross or never_crosses(trench.journey))
}

// A random journey often leaves few clues, or has a much shorter explanation. The most muddled of
// this many usually has plenty of clues, and needs nearly all of its pieces.
const candidate_count = 40

// The same level and seed always give the same trench.
pub fn make_trench(level: Level, seed: u32) -> Trench {
  claim never panics
  claim follows_plan(result, plans[level - 1]) and result.limit() == piece_limit(level)
  claim mole_may_cross(level) or never_crosses(result.journey)

  plan = plans[level - 1]
  var rng = random.stream(seed, level), candidates = List<Trench>()
  while candidates.size < candidate_count {
    invariant every trench in candidates { follows_plan(trench, plan) }

    wall = scatter_stones(plan, edit rng)
    journey = wander(wall, plan, edit rng) else continue
    candidates.push(Trench.dig(wall, journey) else continue)
  }

  candidates.max_by(trench => trench.muddled.muddle()) else panic("there are candidates")
}

fn scatter_stones(plan: Plan, edit rng: Rng) -> Wall {
  entrance = rng.below(width)
  free = places(plan.depth).filter(place => place.row > 0 or place.column != entrance)
  Wall.undisturbed(plan.depth, rng.sample(free, plan.stones), entrance)
}

// Returns a random journey that never turns straight back, or none if the mole gets stuck.
fn wander(start: Wall, plan: Plan, edit rng: Rng) -> List<Direction>? {
  claim never panics
  claim if result is some(steps) {
    steps.size == plan.steps and (plan.may_cross or never_crosses(steps))
  }

  var journey = List<Direction>(), visited: List<Place> = [start.mole], place = start.mole
  for done in 0..plan.steps {
    invariant journey.size == done and visited.size == done + 1 and place == visited[done]
    invariant start.at(place) is not none
    invariant every i in 0..=done {
      offset(journey[..i])
        == (visited[i].column - start.mole.column, visited[i].row - start.mole.row)
    }

    invariant plan.may_cross or every i in 0..=done {
      every j in 0..i { visited[j] != visited[i] }
    }

    open = Direction.all.filter(direction => {
      (start.at(place.next(direction)) is some(:find(_) | :mole))
        and journey.last() != opposite(direction)
        and (plan.may_cross or not visited.has(place.next(direction)))
    })

    chosen = try rng.choice(open)
    place = place.next(chosen)
    journey.push(chosen)
    visited.push(place)
  }

  journey
}
