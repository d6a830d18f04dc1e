// Plays the built program with 10,000 solved trenches in its notebook, kills it, and starts it
// again.
import io
import /src/app { App }
import /src/notebook { Notebook, TrenchId }
import /src/notebook_format
import ./game { Game }

fn main() {
  var notebook = Notebook.new()
  for i in 0..10_000 {
    notebook.award(TrenchId { level: i % 8 + 1, seed: u32(100 + i) }, 2)
  }

  io.save(".mole-notebook", notebook_format.encode(App.start(8, 1, 0, notebook).notebook))

  began = Clock.monotonic()
  var first = Game.start()
  first.wait_for("Pieces 0/24")
  started = Clock.monotonic()
  for i, key in "wwwdssawwdwasdsasddwwddw".char_list() {
    first.press("{key}")
    first.wait_for("Pieces {i + 1}/24")
  }

  Console.print("starting took {started - began}, and a key {(Clock.monotonic() - started) / 24}")
  for (slip, shown) in [("c", "Pieces 0/24"), ("n", "seed 2"), ("h", "Paw prints")] {
    first.press(slip)
    first.wait_for(shown)
    first.press("z")
    first.wait_for("Pieces 24/24")
    while first.screen().contains(shown) { first.read_more("{slip} taken back") }
  }

  first.kill()

  var second = Game.start()
  second.wait_for("★★☆  Level 8 of 8, seed 1")
  second.wait_for("It can be done in 20 pieces.")
  second.press("\t")
  second.wait_for("1251 solved     2502 stars")
  second.quit()
}
