// A puzzle: a muddled wall, and the journey that muddled it. `Trench.dig` is the only way to make
// one.
import ./route { follow, followed, retrace, retracing_undoes_a_journey }
import ./wall { Direction, Wall, opposite }

pub type Trench {
  pub readonly undisturbed: Wall,
  pub readonly journey: List<Direction>,
  pub readonly muddled: Wall,
}
  // A legal journey made it from a wall that was in order.
  claim @undisturbed.is_in_order() and followed(@undisturbed, @journey) == @muddled
  // It isn't solved before the player starts.
  claim not @muddled.is_in_order()

// Returns none unless the wall starts in order, and the journey is legal and muddles it.
pub fn Trench.dig(undisturbed: Wall, journey: [Direction]) -> Trench? {
  claim (result is not none)
    == (undisturbed.is_in_order()
      and followed(undisturbed, journey) is some(after)
      and not after.is_in_order())
  claim if result is some(trench) {
    trench.undisturbed == undisturbed and trench.journey == journey
  }

  muddled = try follow(undisturbed, journey)
  if not undisturbed.is_in_order() or muddled.is_in_order() { return none }
  Trench { undisturbed, journey, muddled }
}

// The most pieces that a tunnel may have.
pub fn Trench.limit(self) -> Size {
  claim result == @journey.size

  @journey.size
}

// The way that the mole really went, as a tunnel that starts where it's sleeping.
pub fn Trench.trail(self) -> List<Direction> {
  claim result.size == @journey.size
  claim every i in 0..result.size { result[i] == opposite(@journey[@journey.size - 1 - i]) }

  // So every trench can be solved.
  claim result.size <= @limit()
  claim followed(@muddled, result) is some(undone) and undone.is_in_order()

  proof retracing_undoes_a_journey(@undisturbed, @journey)
  retrace(@journey)
}
