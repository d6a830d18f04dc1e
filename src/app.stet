// The state of a game, and what the player can do to it. This module knows nothing about the
// screen.
part app_claims

import ./attempt { Attempt, Outcome, is_move, outcome_of, restores_layers }
import ./levels { Level, last_level, make_trench }
import ./notebook { Bookmark, Entry, Notebook, Stars, TrenchId, has_only_changed, is_marked }
import ./route { followed, has_same_contents }
import ./shortest { is_shortest, shortest_tunnel }
import ./wall { Direction, Wall }

// What a slip of the finger can change, as it was just before one.
data Checkpoint { seed: u32, attempt: Attempt, outcome: Outcome?, hints: Size }

pub type App {
  pub readonly level: Level,
  pub readonly seed: u32,
  pub readonly attempt: Attempt,
  // What came of the latest move, unless the tunnel has since been changed in another way.
  pub readonly outcome: Outcome? = none,
  // During a replay, how many pieces it has undone so far.
  pub readonly replayed: Size? = none,
  pub readonly notebook: Notebook,
  pub readonly is_page_open: Bool = false,
  // While the tunnel is solved, one of the shortest that would have done.
  shortest: List<Direction>? = none,
  // What `take_back` would put back, while there's still the chance.
  before_slip: Checkpoint? = none,
}
  // However the player got here, the trench is the one that the screen's level and seed give.
  claim @attempt.trench == make_trench(@level, @seed)
  claim @hints() <= @attempt.trench.limit()
  claim if @replayed is some(pieces) { pieces < @attempt.tunnel.size }
  claim (@shortest is not none) == restores_layers(@attempt.trench, @attempt.tunnel)
  claim if @shortest is some(tunnel) { is_shortest(@attempt.trench, tunnel) }
  claim if @before_slip is some(earlier) {
    earlier.attempt.trench == make_trench(@level, earlier.seed)
      and earlier.hints <= @notebook.entry(TrenchId { level: @level, seed: earlier.seed }).hints
  }
  claim @stars() >= stars_earned(self)
  claim every method { keeps_score(self, old @notebook) }
  claim every method { keeps_paw_prints(self, old self) }
  // This level's bookmark is always up to date, and going elsewhere leaves it as it is.
  claim @notebook.present_level == @level and @notebook.bookmarks.get(@level) == @bookmark()
  claim every method { is_marked(@notebook, old @notebook, @level, @bookmark()) }
  // No way of arriving at a level loses the tunnel that was left in that very trench.
  claim every method {
    @level == old @level or has_tunnel_as_left(self, old @notebook)
  }

// If this is the trench that the player was last in at its level, it has the tunnel that they left.
spec fn has_tunnel_as_left(app: App, before: Notebook) -> Bool {
  left = before.bookmarks.get(app.level) else return true
  left.seed != app.seed or app.attempt.tunnel == left.tunnel
}

// What the tunnel is worth as it stands.
spec fn stars_earned(app: App) -> Int {
  if not restores_layers(app.attempt.trench, app.attempt.tunnel) { return 0 }
  if app.was_hinted() { return 1 }
  if is_shortest(app.attempt.trench, app.attempt.tunnel) { 3 } else { 2 }
}

// Every trench has the most stars that it has earned, and never forgets that it was hinted.
spec fn keeps_score(after: App, before: Notebook) -> Bool {
  every id: TrenchId {
    after.notebook.entry(id).stars
        == max(before.entry(id).stars, if id == after.id() { stars_earned(after) } else { 0 })
      and (after.notebook.entry(id).was_hinted() or not before.entry(id).was_hinted())
  }
}

// No trench loses a paw print, unless that came from a slip that could still be taken back.
spec fn keeps_paw_prints(after: App, before: App) -> Bool {
  every id: TrenchId {
    if before.before_slip is some(earlier)
        and id.level == before.level
        and id.seed == earlier.seed {
      after.notebook.entry(id).hints >= earlier.hints
    } else {
      after.notebook.entry(id).hints >= before.notebook.entry(id).hints
    }
  }
}

// Every trench has the paw prints that it had, and they cost what they did.
spec fn has_same_hints(after: Notebook, before: Notebook) -> Bool {
  every id: TrenchId {
    after.entry(id).hints == before.entry(id).hints
      and after.entry(id).was_hinted() == before.entry(id).was_hinted()
  }
}

// How the game is on coming into a trench, by any way. Its level's bookmark has moved there.
spec fn has_just_arrived(app: App, level: Level, seed: u32, before: Notebook) -> Bool {
  app.level == level
    and app.seed == seed
    and app.outcome is none
    and app.replayed is none
    and not app.is_page_open
    and app.before_slip is none
    and is_marked(app.notebook, before, level, app.bookmark())
}

// Starts this trench with no pieces. The tunnel that was left at its level is always lost.
fn App.discard_and_start(level: Level, seed: u32, take notebook: Notebook) -> App {
  claim never panics
  claim has_just_arrived(result, level, seed, old notebook)
  claim result.attempt.tunnel.is_empty() and not result.attempt.is_accepted()
  claim identical(result.notebook.entries, (old notebook).entries)

  attempt = Attempt.new(make_trench(level, seed))
  notebook.mark(level, Bookmark { seed, tunnel: [] })
  App { level, seed, attempt, notebook }
}

// Goes to this trench, and has the tunnel that was left there if it's the level's bookmark. If the
// bookmark is another trench, that one's tunnel is lost.
fn App.resume_or_discard(level: Level, seed: u32, take notebook: Notebook) -> App {
  claim never panics
  claim has_just_arrived(result, level, seed, old notebook)
  claim has_tunnel_as_left(result, old notebook)
  claim (old notebook).bookmarks.get(level)?.seed == seed or result.attempt.tunnel.is_empty()
  claim keeps_score(result, old notebook) and has_same_hints(result.notebook, old notebook)

  if notebook.bookmarks.get(level) is some(left) and left.seed == seed {
    attempt = left.attempt(level) else panic("a bookmark's tunnel can be laid")
    var app = App.discard_and_start(level, seed, notebook)
    app.change_tunnel(attempt, none)
    return app
  }

  App.discard_and_start(level, seed, notebook)
}

// Starts a game at the level and the seed that the player asked for, if they did. `random_seed` is
// for a level that they've never been in.
pub fn App.start(level: Level?, seed: u32?, random_seed: u32, take notebook: Notebook) -> App {
  claim never panics
  claim has_just_arrived(result, result.level, result.seed, old notebook)
  claim keeps_score(result, old notebook) and has_same_hints(result.notebook, old notebook)

  // It's the trench that was asked for.
  claim if seed is some(asked) {
    result.level == (level else 1) and result.seed == asked
  } else {
    result.level == (level else (old notebook).present_level else 1)
      and result.seed == ((old notebook).bookmarks.get(result.level)?.seed else random_seed)
  }

  // So starting a game loses no tunnel, unless `seed` names another trench at that level.
  claim has_tunnel_as_left(result, old notebook)
  claim (old notebook).bookmarks.get(result.level)?.seed == result.seed
    or result.attempt.tunnel.is_empty()

  if seed is some(asked) { return App.resume_or_discard(level else 1, asked, notebook) }
  first_level = level else notebook.present_level else 1
  first_seed = notebook.last_seed(first_level) else random_seed
  App.resume_or_discard(first_level, first_seed, notebook)
}

fn App.bookmark(self) -> Bookmark { Bookmark { seed: @seed, tunnel: @attempt.tunnel } }

fn App.checkpoint(self) -> Checkpoint {
  Checkpoint { seed: @seed, attempt: @attempt, outcome: @outcome, hints: @hints() }
}

fn App.id(self) -> TrenchId { TrenchId { level: @level, seed: @seed } }

pub fn App.stars(self) -> Stars { @notebook.entry(@id()).stars }

pub fn App.hints(self) -> Size { @notebook.entry(@id()).hints }

fn App.was_hinted(self) -> Bool { @notebook.entry(@id()).was_hinted() }

// Returns the fewest pieces that solve the trench, while the tunnel solves it with more.
pub fn App.fewer_pieces(self) -> Size? {
  claim (result is not none)
    == (restores_layers(@attempt.trench, @attempt.tunnel)
      and not is_shortest(@attempt.trench, @attempt.tunnel))
  claim if result is some(pieces) {
    any tunnel: List<Direction> {
      is_shortest(@attempt.trench, tunnel) and tunnel.size == pieces
    }
  }

  fewest = (try @shortest).size
  if fewest < @attempt.tunnel.size { fewest } else { none }
}

// The player is still in the same trench, and has the same hints.
spec fn is_same_puzzle(after: App, before: App) -> Bool {
  after.level == before.level
    and after.seed == before.seed
    and after.attempt.trench == before.attempt.trench
    and has_same_hints(after.notebook, before.notebook)
}

// The chance to take back a slip is over once a piece is laid or lifted, and not before.
spec fn loses_chance_if_changed(after: App, before: App) -> Bool {
  after.before_slip
    == if after.attempt.tunnel == before.attempt.tunnel { before.before_slip } else { none }
}

// Every change to the tunnel goes through here, so that the notebook misses none.
fn App.change_tunnel(edit self, take attempt: Attempt, outcome: Outcome?) {
  proved require attempt.trench == @attempt.trench
  claim never panics
  claim is_same_puzzle(self, old self)
  claim @attempt == attempt and @outcome == outcome and @replayed is none
  claim loses_chance_if_changed(self, old self)

  if attempt.tunnel != @attempt.tunnel { @before_slip = none }
  shortest = if attempt.is_accepted() { shortest_tunnel(attempt.trench) } else { none }
  if shortest is some(best) {
    stars: Stars = if @was_hinted() { 1 } else if attempt.tunnel.size == best.size { 3 } else { 2 }
    @notebook.award(@id(), stars)
  }

  @notebook.mark(@level, Bookmark { seed: @seed, tunnel: attempt.tunnel })
  (@attempt, @outcome, @replayed, @shortest) = (attempt, outcome, none, shortest)
}

pub fn App.extend(edit self, direction: Direction) {
  claim never panics
  claim is_same_puzzle(self, old self) and @replayed is none
  claim @outcome is some(outcome)
    and outcome == outcome_of(old @attempt, direction)
    and is_move(old @attempt, direction, outcome, @attempt)
  claim loses_chance_if_changed(self, old self)

  // A legal step within the limit is never refused, even once the trench is solved.
  claim if (old @attempt).tunnel.size < @attempt.trench.limit()
      and followed(@attempt.trench.muddled, (old @attempt).tunnel + [direction]) is some(after) {
    @second_view() == after
  }

  var attempt = @attempt
  outcome = attempt.extend(direction)
  @change_tunnel(attempt, outcome)
}

pub fn App.lift(edit self) {
  claim never panics
  claim is_same_puzzle(self, old self) and @replayed is none and @outcome is none
  claim @attempt.tunnel == (old @attempt).tunnel[..max((old @attempt).tunnel.size - 1, 0)]
  claim loses_chance_if_changed(self, old self)

  var attempt = @attempt
  attempt.lift()
  @change_tunnel(attempt, none)
}

pub fn App.clear(edit self) {
  claim never panics
  claim is_same_puzzle(self, old self) and @replayed is none and @outcome is none
  claim @attempt.tunnel.is_empty()
  claim @before_slip
    == if (old @attempt).tunnel.is_empty() { old @before_slip } else { (old self).checkpoint() }

  earlier = @checkpoint()
  @change_tunnel(Attempt.new(@attempt.trench), none)
  if not earlier.attempt.tunnel.is_empty() { @before_slip = earlier }
}

// A hint leaves the tunnel alone, since that may be on its way to another solution.
pub fn App.give_hint(edit self) {
  claim never panics
  claim self == App { ..old self, notebook: @notebook, before_slip: @before_slip }
  claim has_only_changed(@notebook, old @notebook, @id(), Entry {
    ..(old @notebook).entry(@id()),
    hints: min((old self).hints() + 1, @attempt.trench.limit()),
  })

  claim @before_slip
    == if @hints() == (old self).hints() { old @before_slip } else { (old self).checkpoint() }

  earlier = @checkpoint()
  @notebook.add_hint(@id())
  if @hints() > earlier.hints { @before_slip = earlier }
}

// Undoes the tunnel again from its start, a piece at a time, or cuts that short.
pub fn App.toggle_replay(edit self) {
  claim never panics
  claim self == App { ..old self, replayed: @replayed }
  claim if old @replayed is not none or @attempt.tunnel.is_empty() {
    @replayed is none
  } else {
    @replayed == 0
  }

  @replayed = if @replayed is none and not @attempt.tunnel.is_empty() { 0 } else { none }
}

pub fn App.continue_replay(edit self) {
  claim never panics
  claim self == App { ..old self, replayed: @replayed }

  // Each beat undoes one more piece, until the whole tunnel is undone.
  claim @undone_pieces() == min((old self).undone_pieces() + 1, @attempt.tunnel.size)

  pieces = @replayed else return
  @replayed = if pieces + 1 < @attempt.tunnel.size { pieces + 1 } else { none }
}

// Opens or closes the notebook's page.
pub fn App.toggle_page(edit self) {
  claim never panics
  claim self == App { ..old self, is_page_open: not old @is_page_open, replayed: none }

  (@is_page_open, @replayed) = (not @is_page_open, none)
}

// Goes to the level's bookmark, so it loses no tunnel. A level with none gets the present seed.
pub fn App.go_to_level(edit self, level: Level) {
  claim never panics
  claim @bookmark()
    == ((old @notebook).bookmarks.get(level) else Bookmark { seed: old @seed, tunnel: [] })
  claim self == App.resume_or_discard(level, @seed, old @notebook)

  self = App.resume_or_discard(level, @notebook.last_seed(level) else @seed, @notebook)
}

spec fn App.undone_pieces(self) -> Int { @replayed else @attempt.tunnel.size }

// The wall that the second view shows.
pub fn App.second_view(self) -> Wall {
  claim never panics
  claim followed(@attempt.trench.muddled, @attempt.tunnel[..@undone_pieces()]) == result
  claim has_same_contents(result, @attempt.trench.muddled)

  if @replayed is some(pieces) { @attempt.partly_undone(pieces) } else { @attempt.undone() }
}

// A new game of the same level, from the first seed after the old one that gives a different wall.
spec fn is_next_trench(after: App, before: App) -> Bool {
  after.level == before.level
    and after == App.discard_and_start(after.level, after.seed, before.notebook)
    and after.attempt.trench.muddled != before.attempt.trench.muddled
    and every skipped: u32 {
      if skipped -% before.seed < after.seed -% before.seed {
        make_trench(before.level, skipped).muddled == before.attempt.trench.muddled
      }
    }
}

// The early levels have few enough trenches that the next seed may give this one again.
fn App.start_next_trench(edit self) {
  claim never panics
  claim is_next_trench(self, old self) and identical(@notebook.entries, (old @notebook).entries)

  var seed = @seed +% 1
  while make_trench(@level, seed).muddled == @attempt.trench.muddled { seed +%= 1 }

  self = App.discard_and_start(@level, seed, @notebook)
}

// Swaps this trench for another of the same level.
pub fn App.replace_trench(edit self) {
  claim never panics
  claim is_next_trench(App { ..self, before_slip: none }, old self)
  claim identical(@notebook.entries, (old @notebook).entries)
  claim @before_slip == (old self).checkpoint()

  earlier = @checkpoint()
  @start_next_trench()
  prove @before_slip is none  // So the first claim is about the game as it is on this line.
  @before_slip = earlier
}

// Puts the game back as it was before the latest `clear`, `replace_trench` or `give_hint`.
pub fn App.take_back(edit self) {
  claim never panics
  claim if old @before_slip is some(earlier) {
    @checkpoint() == earlier and @level == old @level and @replayed is none and @before_slip is none
  } else {
    identical(self, old self)
  }

  claim every id: TrenchId {
    id == @id() or @notebook.entry(id) == (old @notebook).entry(id)
  }

  // It never makes a hint free, and never costs stars as one would.
  claim every id: TrenchId {
    @notebook.entry(id).was_hinted() == (old @notebook).entry(id).was_hinted()
  }

  earlier = @before_slip else return
  var notebook = @notebook
  notebook.take_back_hints(TrenchId { level: @level, seed: earlier.seed }, earlier.hints)
  var app = App.discard_and_start(@level, earlier.seed, notebook)
  app.change_tunnel(earlier.attempt, earlier.outcome)
  self = app
}

// Moves on from a solved trench. After the last level there are more of the same.
pub fn App.advance(edit self) {
  claim never panics

  // It goes on exactly when the tunnel restores the layers, however many pieces are left over.
  claim if not restores_layers((old @attempt).trench, (old @attempt).tunnel) {
    self == old self
  } else if old @level < last_level {
    self == App.resume_or_discard(old @level + 1, old @seed, old @notebook)
  } else {
    is_next_trench(self, old self)
  }

  if not @attempt.is_accepted() { return }
  if @level == last_level {
    @start_next_trench()
  } else {
    self = App.resume_or_discard(@level + 1, @seed, @notebook)
  }
}
