// The state of a game, and what the player can do to it. This module knows nothing about the
// screen.
import ./attempt { Attempt, Outcome }
import ./levels { Level, last_level, make_trench }
import ./route { followed }
import ./wall { Direction, Wall }

pub type App {
  pub readonly level: Level,
  pub readonly seed: u32,
  pub readonly attempt: Attempt,
  // What came of the latest move, unless the tunnel has since been changed in another way.
  pub readonly outcome: Outcome? = none,
  // During a replay, how many pieces it has undone so far.
  pub readonly replayed: Size? = none,
  // How many steps of the mole's own trail have been given away.
  pub readonly hints: Size = 0,
}
  claim @hints <= @attempt.trench.limit()
  claim if @replayed is some(pieces) { pieces < @attempt.tunnel.size }

pub fn App.new(level: Level, seed: u32) -> App {
  App { level, seed, attempt: Attempt.new(make_trench(level, seed)) }
}

pub fn App.extend(edit self, direction: Direction) {
  @replayed = none
  @outcome = @attempt.extend(direction)
}

pub fn App.lift(edit self) {
  @replayed = none
  @attempt.lift()
  @outcome = none
}

pub fn App.clear(edit self) {
  @replayed = none
  @attempt = Attempt.new(@attempt.trench)
  @outcome = none
}

// A hint leaves the tunnel alone, since that may be on its way to another solution.
pub fn App.give_hint(edit self) {
  if @hints < @attempt.trench.limit() { @hints += 1 }
}

// Undoes the tunnel again from its start, a piece at a time, or cuts that short.
pub fn App.toggle_replay(edit self) {
  @replayed = if @replayed is none and not @attempt.tunnel.is_empty() { 0 } else { none }
}

pub fn App.continue_replay(edit self) {
  pieces = @replayed else return
  @replayed = if pieces + 1 < @attempt.tunnel.size { pieces + 1 } else { none }
}

// The wall that the second view shows.
pub fn App.second_view(self) -> Wall {
  claim followed(@attempt.trench.muddled, @attempt.tunnel[..(@replayed else @attempt.tunnel.size)])
    == result

  if @replayed is some(pieces) { @attempt.partly_undone(pieces) } else { @attempt.undone() }
}

// Swaps this trench for another of the same level.
pub fn App.replace_trench(edit self) { self = App.new(@level, @seed +% 1) }

// Moves on from a solved trench. After the last level there are more of the same.
pub fn App.advance(edit self) {
  claim if not (old self).attempt.is_accepted() { self == old self }

  if not @attempt.is_accepted() { return }
  if @level == last_level { @replace_trench() } else { self = App.new(@level + 1, @seed) }
}
