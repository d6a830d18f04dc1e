// What's remembered of the trenches that have been played.
import ./levels { Level, piece_limit }

pub const most_stars = 3
pub type Stars = Int where 0 <= it <= most_stars

// Two seeds are two trenches, even if they give the same wall.
pub data TrenchId { level: Level, seed: u32 }

// `hints` is how many steps of the mole's own trail have been given away.
pub data Entry { stars: Stars = 0, hints: Size = 0 }

pub type Notebook { pub readonly entries: Map<TrenchId, Entry> = Map() }
  claim every id, entry in @entries { entry.hints <= piece_limit(id.level) }

pub fn Notebook.new() -> Notebook { Notebook {} }

pub fn Notebook.entry(self, id: TrenchId) -> Entry { @entries.get(id) else Entry {} }

// True if this trench now has this entry, and nothing else has changed.
pub spec fn has_only_changed(
  after: Notebook,
  before: Notebook,
  id: TrenchId,
  entry: Entry,
) -> Bool {
  after.entry(id) == entry
    and every other: TrenchId { other == id or after.entry(other) == before.entry(other) }
}

// A trench keeps the most stars that it has earned.
pub fn Notebook.award(edit self, id: TrenchId, stars: Stars) {
  claim has_only_changed(self, old self, id, Entry {
    ..(old self).entry(id),
    stars: max((old self).entry(id).stars, stars),
  })

  entry = @entry(id)
  if stars > entry.stars { @entries[id] = Entry { ..entry, stars } }
}

pub fn Notebook.add_hint(edit self, id: TrenchId) {
  claim has_only_changed(self, old self, id, Entry {
    ..(old self).entry(id),
    hints: min((old self).entry(id).hints + 1, piece_limit(id.level)),
  })

  entry = @entry(id)
  if entry.hints < piece_limit(id.level) {
    @entries[id] = Entry { ..entry, hints: entry.hints + 1 }
  }
}

pub data Tally { solved: Int, stars: Int }

// Counts a level's solved trenches, and adds up their stars.
pub fn Notebook.tally(self, level: Level) -> Tally {
  stars = @entries.filter_map((id, entry) => if id.level == level { entry.stars } else { none })
  Tally { solved: stars.count(each => each > 0), stars: stars.sum() }
}
