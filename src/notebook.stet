// What's remembered of the trenches that have been played.
import bytes { Bytes }
import ./attempt { Attempt }
import ./levels { Level, make_trench, piece_limit }
import ./wall { Direction }

pub const most_stars = 3
pub type Stars = Int where 0 <= it <= most_stars

// Two seeds are two trenches, even if they give the same wall.
pub data TrenchId { level: Level, seed: u32 }

// `hints` is how many steps of the mole's own trail are shown as paw prints.
pub data Entry { stars: Stars = 0, hints: Size = 0, took_back_hint: Bool = false }

// A paw print that was taken back has still been seen.
pub fn Entry.was_hinted(self) -> Bool {
  claim if @hints > 0 { result }
  claim if @hints == 0 and not @took_back_hint { not result }

  @hints > 0 or @took_back_hint
}

// The trench that the player was last in at some level, and the tunnel that they left there.
pub data Bookmark { seed: u32, tunnel: List<Direction> }

pub type Notebook {
  pub readonly entries: Map<TrenchId, Entry> = Map(),
  pub readonly bookmarks: Map<Level, Bookmark> = Map(),
  // The level that the player was last in, unless the notebook is new.
  pub readonly present_level: Level? = none,
}
  claim every id, entry in @entries { entry.hints <= piece_limit(id.level) }
  claim every level, bookmark in @bookmarks { bookmark.attempt(level) is not none }
  claim if @present_level is some(level) { @bookmarks.has(level) }

pub Notebook is Bytes { is_saved = true }

// Returns none if the tunnel can't be laid in its trench.
pub fn Bookmark.attempt(self, level: Level) -> Attempt? {
  Attempt.resume(make_trench(level, @seed), @tunnel)
}

pub fn Notebook.new() -> Notebook { Notebook {} }

pub fn Notebook.entry(self, id: TrenchId) -> Entry { @entries.get(id) else Entry {} }

// Returns the seed of a level's bookmark, or none if the player has never been there.
pub fn Notebook.last_seed(self, level: Level) -> u32? { @bookmarks.get(level)?.seed }

// True if this trench now has this entry, and nothing else has changed.
pub spec fn has_only_changed(
  after: Notebook,
  before: Notebook,
  id: TrenchId,
  entry: Entry,
) -> Bool {
  after.entry(id) == entry
    and identical(after.bookmarks, before.bookmarks)
    and after.present_level == before.present_level
    and every other: TrenchId { other == id or after.entry(other) == before.entry(other) }
}

// A trench keeps the most stars that it has earned.
pub fn Notebook.award(edit self, id: TrenchId, stars: Stars) {
  claim has_only_changed(self, old self, id, Entry {
    ..(old self).entry(id),
    stars: max((old self).entry(id).stars, stars),
  })

  entry = @entry(id)
  if stars > entry.stars { @entries[id] = Entry { ..entry, stars } }
}

pub fn Notebook.add_hint(edit self, id: TrenchId) {
  claim has_only_changed(self, old self, id, Entry {
    ..(old self).entry(id),
    hints: min((old self).entry(id).hints + 1, piece_limit(id.level)),
  })

  entry = @entry(id)
  if entry.hints < piece_limit(id.level) {
    @entries[id] = Entry { ..entry, hints: entry.hints + 1 }
  }
}

// Takes back any paw prints after the first `kept`.
pub fn Notebook.take_back_hints(edit self, id: TrenchId, kept: Size) {
  claim has_only_changed(self, old self, id, Entry {
    stars: (old self).entry(id).stars,
    hints: min((old self).entry(id).hints, kept),
    took_back_hint: @entry(id).took_back_hint,
  })

  claim @entry(id).was_hinted() == (old self).entry(id).was_hinted()

  entry = @entry(id)
  if kept < entry.hints {
    @entries[id] = Entry { ..entry, hints: kept, took_back_hint: true }
  }
}

// True if the player is now at this level and bookmark, and the other levels' bookmarks are as they
// were.
pub spec fn is_marked(after: Notebook, before: Notebook, level: Level, bookmark: Bookmark) -> Bool {
  after.present_level == level and after.bookmarks.get(level) == bookmark and every other: Level {
    other == level or after.bookmarks.get(other) == before.bookmarks.get(other)
  }
}

pub fn Notebook.mark(edit self, level: Level, take bookmark: Bookmark) {
  proved require bookmark.attempt(level) is not none
  claim is_marked(self, old self, level, bookmark) and identical(@entries, old @entries)

  @bookmarks[level] = bookmark
  @present_level = level
}

pub data Tally { solved: Int, stars: Int }

// Counts a level's solved trenches, and adds up their stars.
pub fn Notebook.tally(self, level: Level) -> Tally {
  stars = @entries.filter_map((id, entry) => if id.level == level { entry.stars } else { none })
  Tally { solved: stars.count(each => each > 0), stars: stars.sum() }
}
