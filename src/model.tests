// A plain version of the game, written from SPEC.md and NOTES.md, for the screen to be compared
// with. It takes each trench and its fewest pieces from the real code, but works out all that
// happens in it by itself.
import ./levels { make_trench }
import ./shortest { shortest_tunnel }
import ./helpers/sketch { sketch }

// The game before a key that `z` can take back.
pub data Earlier { seed: u32, tunnel: Text, refusal: Text, hints: Int }

// A wall is a sketch, and a route is the keys that lay it.
pub data Model {
  level: Int,
  seed: u32,
  found: Text,
  trail: Text,
  tunnel: Text = "",
  // These have an entry for each level and seed.
  hints_taken: Map<(Int, u32), Int> = Map(),
  best_stars: Map<(Int, u32), Int> = Map(),
  // The trenches where a paw print has ever been shown.
  hinted: Set<(Int, u32)> = Set(),
  replayed: Int? = none,
  refusal: Text = "",
  // The seed and the tunnel that each level was left with.
  left_with: Map<Int, (u32, Text)> = Map(),
  earlier: Earlier? = none,
  is_page_open: Bool = false,
  columns: Int = 80,
  rows: Int = 24,
}

pub fn Model.new(level: Int, seed: u32) -> Model {
  trench = make_trench(level, seed)
  keys_back = trench.journey.reversed().map(step => match step {
    :up => "s"
    :down => "w"
    :left => "d"
    :right => "a"
  })

  Model { level, seed, found: sketch(trench.muddled), trail: keys_back.join("") }
}

// In a sketch, a row and its space take eight bytes.
table stride(key: u8) -> Int {
  'w'  => -8
  's'  => 8
  'a'  => -1
  'd'  => 1
  else => 0
}

pub fn Model.undone(self, route: Str) -> Text {
  var squares = copy @found.bytes
  for key in route.bytes {
    mole = squares.find('m') else panic("there's a mole")
    squares.swap(mole, mole + stride(key))
  }

  squares.into_text() else panic("a sketch is ASCII")
}

pub fn Model.second_view(self) -> Text { @undone(@tunnel[..(@replayed else @tunnel.size)]) }

pub fn has_tick(wall: Str, row: Int) -> Bool {
  own = wall[8 * row..8 * row + 7]
  own.count("{row}") == wall.count("{row}")
    and own.count("{row}") == own.bytes.count(c => c.is_digit())
}

pub fn Model.is_solved_by(self, route: Str) -> Bool {
  for i, square in @undone(route).bytes {
    if square.to_digit(10) is some(layer) and Int(layer) != i / 8 { return false }
  }

  true
}

pub fn Model.hints(self) -> Int { @hints_taken.get((@level, @seed)) else 0 }

pub fn Model.stars(self) -> Int { @best_stars.get((@level, @seed)) else 0 }

// The search is proved, and a plain one would take too long.
pub fn Model.fewest(self) -> Int { shortest_tunnel(make_trench(@level, @seed)).size }

fn Model.score(edit self) {
  if not @is_solved_by(@tunnel) { return }
  earned = if @hinted.has((@level, @seed)) { 1 } else if @tunnel.size > @fewest() { 2 } else { 3 }
  @best_stars[(@level, @seed)] = max(@stars(), earned)
}

fn Model.lay(edit self, key: u8) {
  if @tunnel.bytes.last() is some(last) and stride(last) == -stride(key) {
    _ = @tunnel.pop()
    return
  }

  wall = @undone(@tunnel)
  mole = wall.find('m') else panic("there's a mole")
  match wall.get(mole + stride(key)) {
    none | some(' ') => @refusal = "The trench ends there."
    some('#') => @refusal = "A stone is in the way."
    else => if @tunnel.size < @trail.size { @tunnel.add("{Char(key)}") }
  }
}

fn Model.deal(edit self, level: Int, seed: u32) {
  @left_with[@level] = (@seed, @tunnel)
  fresh = Model(level, seed)
  (@level, @seed, @found, @trail) = (level, seed, fresh.found, fresh.trail)
  (@tunnel, @replayed, @refusal) = ("", none, "")
}

fn Model.deal_another(edit self) {
  left = copy @found
  while @found == left { @deal(@level, @seed +% 1) }
}

pub fn Model.last_seed(self, level: Int) -> u32? {
  if level == @level { @seed } else { @left_with.get(level).map(left => left.0) }
}

fn Model.go_to(edit self, level: Int) {
  @left_with[@level] = (@seed, @tunnel)
  (seed, tunnel) = copy (@left_with.get(level) else (@seed, Text()))
  @deal(level, seed)
  (@tunnel, @is_page_open, @earlier) = (tunnel, false, none)
}

fn Model.take_back(edit self) {
  earlier = @earlier.take() else return
  @deal(@level, earlier.seed)
  (@tunnel, @refusal) = (earlier.tunnel, earlier.refusal)
  @hints_taken[(@level, @seed)] = earlier.hints
}

pub fn Model.needed_rows(self) -> Int { [18, 18, 20, 20, 22, 22, 24, 24][@level - 1] }

pub fn Model.is_waiting(self) -> Bool { @columns < 80 or @rows < @needed_rows() }

pub fn Model.press(edit self, key: u8) {
  if @is_waiting() { return }
  if key == '\t' { (@is_page_open, @replayed) = (not @is_page_open, none) }
  if @is_page_open {
    if key is '1'..='8' { @go_to(Int(key - '0')) }
    return
  }

  before = Earlier { seed: @seed, tunnel: @tunnel, refusal: @refusal, hints: @hints() }
  if key == 'n' or (key == 'c' and @tunnel != "") or (key == 'h' and @hints() < @trail.size) {
    @earlier = before
  }

  if key == 'h' { @hinted.add((@level, @seed)) }
  if "wasduc".has(key) { (@replayed, @refusal) = (none, "") }
  match key {
    'w' | 'a' | 's' | 'd' => @lay(key)
    'u' => _ = @tunnel.pop()
    'c' => @tunnel = ""
    ' ' => @replayed = if @replayed is none and @tunnel != "" { 0 } else { none }
    'h' => @hints_taken[(@level, @seed)] = min(@hints() + 1, @trail.size)
    'n' => @deal_another()
    'z' => @take_back()
    '\r' if @is_solved_by(@tunnel) => {
      @earlier = none
      if @level == 8 {
        @deal_another()
      } else if @last_seed(@level + 1) == @seed {
        @go_to(@level + 1)
      } else {
        @deal(@level + 1, @seed)
      }
    }
    else => {}
  }

  if "wasdu".has(key) and @tunnel != before.tunnel { @earlier = none }
  @score()
}

pub fn Model.pass_a_beat(edit self) {
  if not @is_waiting() and @replayed is some(done) {
    @replayed = if done + 1 == @tunnel.size { none } else { done + 1 }
  }
}
