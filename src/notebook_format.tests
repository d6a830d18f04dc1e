import ./app { app_at }
import ./helpers/first_release { first_release_file }
import ./notebook { Bookmark, Entry, TrenchId }
import ./helpers/sketch { steps }

// Level 1 has three stars and a hint, and the player is two pieces into level 2.
fn played() -> Notebook {
  var app = app_at(1, 1)
  for direction in steps("awdw") { app.extend(direction) }
  app.give_hint()
  app.advance()
  for direction in steps("ds") { app.extend(direction) }
  app.notebook
}

test "a notebook reads back as it was written" {
  notebook = each(Notebook.new(), played())
  expect decode(encode(notebook)) == notebook
}

test "other files aren't notebooks" {
  expect decode(each("", "hello", "Where the Mole Went\n")) fails :not_a_notebook
}

test "a notebook that's cut short, added to or changed in any byte is refused" {
  whole = encode(played())
  expect decode(whole + [0]) fails :damaged
  for at in 0..whole.size {
    reason: Unreadable = if at < signature.size { :not_a_notebook } else { :damaged }
    expect refusal(whole[..at]) == reason
    for bit in 0..8 {
      var changed = copy whole
      changed[at] ^= 1 << bit
      expect refusal(changed) == reason
    }
  }
}

fn refusal(contents: [u8]) -> Unreadable? {
  _ = decode(contents) catch reason { return reason }
  none
}

// This is written as a Notebook is, but may hold what no game could.
data Forged {
  entries: Map<TrenchId, Entry> = Map(),
  bookmarks: Map<Int, Bookmark> = Map(),
  present_level: Int? = none,
}

Forged is bytes.Bytes

fn Forged.contents(self) -> List<u8> { with_header(bytes.encode(self)) }

fn with_tunnel(level: Int, tunnel: Str) -> Forged {
  Forged { bookmarks: Map.of_pairs([(level, Bookmark { seed: 1, tunnel: steps(tunnel) })]) }
}

fn with_hints(hints: Size) -> Forged {
  Forged { entries: Map.of_pairs([(TrenchId { level: 1, seed: 1 }, Entry { hints })]) }
}

test "a notebook that no game could have written is damaged, even if its checksum is right" {
  expect refusal(each(with_tunnel(1, "wddd"), with_hints(4)).contents()) is none
  forged = each(
    with_tunnel(1, "dd"),
    with_tunnel(1, "wdddd"),
    with_tunnel(9, ""),
    with_hints(5),
    Forged { present_level: 1 },
  )

  expect refusal(forged.contents()) == :damaged
}

test "a notebook that the first release wrote still opens" {
  expect decode(first_release_file()) == played()
}
