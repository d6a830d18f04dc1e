// The state of a game, and what the player can do to it. This module knows nothing about the
// screen.
import ./attempt { Attempt, Outcome }
import ./levels { Level, make_trench }
import ./wall { Direction }

pub type App {
  pub readonly level: Level,
  pub readonly seed: u32,
  pub readonly attempt: Attempt,
  // What came of the latest move, unless the tunnel has been changed another way since.
  pub readonly outcome: Outcome? = none,
}

pub fn App.new(level: Level, seed: u32) -> App {
  App { level, seed, attempt: Attempt.new(make_trench(level, seed)) }
}

pub fn App.extend(edit self, direction: Direction) { @outcome = @attempt.extend(direction) }

pub fn App.lift(edit self) {
  @attempt.lift()
  @outcome = none
}

pub fn App.clear(edit self) {
  @attempt = Attempt.new(@attempt.trench)
  @outcome = none
}
