// The state of a game, and what the player can do to it. This module knows nothing about the
// screen.
import ./attempt { Attempt, Outcome }
import ./levels { Level, last_level, make_trench }
import ./wall { Direction }

pub type App {
  pub readonly level: Level,
  pub readonly seed: u32,
  pub readonly attempt: Attempt,
  // What came of the latest move, unless the tunnel has since been changed in another way.
  pub readonly outcome: Outcome? = none,
}

pub fn App.new(level: Level, seed: u32) -> App {
  App { level, seed, attempt: Attempt.new(make_trench(level, seed)) }
}

pub fn App.extend(edit self, direction: Direction) { @outcome = @attempt.extend(direction) }

pub fn App.lift(edit self) {
  @attempt.lift()
  @outcome = none
}

pub fn App.clear(edit self) {
  @attempt = Attempt.new(@attempt.trench)
  @outcome = none
}

// Swaps this trench for another of the same level.
pub fn App.replace_trench(edit self) { self = App.new(@level, @seed +% 1) }

// Moves on from a solved trench. After the last level there are more of the same.
pub fn App.advance(edit self) {
  claim if not (old self).attempt.is_accepted() { self == old self }

  if not @attempt.is_accepted() { return }
  if @level == last_level { @replace_trench() } else { self = App.new(@level + 1, @seed) }
}
