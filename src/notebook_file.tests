import file_details
import system { FakeDisk }
import ./helpers/first_release { first_release_file }
import ./notebook { TrenchId }
import ./notebook_format { decode }

with Fs, Disk, FileInfo, FileControl = FakeDisk.new()

// With 1,000 trenches, a notebook takes several blocks of the disk.
fn with_solved(trenches: Int) -> Notebook {
  var notebook = Notebook.new()
  for seed in 0..trenches { notebook.award(TrenchId { level: 1, seed: u32(seed) }, 3) }
  notebook
}

fn open(path: Path = "book") -> NotebookFile { NotebookFile.open(path, Notebook.new()) }

// Writes into the file that's there, as cp does. `io.save` moves another onto its name, as mv does.
fn copy_in(contents: [u8]) {
  file = io.open_to_write("book")
  file.resize(0)
  file.write_at(0, contents)
  file.sync()
}

test "a missing file is a new notebook, and what's saved there opens again" {
  var file = open()
  expect file.saved() == Notebook.new()
  expect file.save(with_solved(1000)) and file.save(with_solved(2))
  expect io.read("book") == encode(with_solved(2))
  _ = take file
  expect open().saved() == with_solved(2)
}

test "a notebook that hasn't changed isn't written again" {
  var file = open()
  expect file.save(with_solved(1))
  changes = Fs.changes_tried
  expect file.save(with_solved(1)) and Fs.changes_tried == changes
}

test "a file that's damaged or isn't a notebook is refused, and left as it was" {
  whole = encode(with_solved(3))
  (contents, reason) = each(
    (copy "hello".bytes, Unreadable.not_a_notebook),
    (List<u8>(), Unreadable.not_a_notebook),
    (List.filled(8192, u8(0)), Unreadable.not_a_notebook),
    (copy whole[..whole.size - 1], Unreadable.damaged),
    (whole + whole, Unreadable.damaged),
  )

  Fs.files["book"] = contents
  expect refusal("book") == :refused(reason) and io.read("book") == contents
}

fn refusal(path: Path) -> OpenError? {
  _ = open(path) catch reason { return reason }
  none
}

test "it says whether the file can't be read or can't be made" {
  Fs.files["book"] = encode(Notebook.new())
  file_details.chmod("book", 0)
  io.make_folders("folder")
  expect refusal("book") == :unreadable(:denied)
  expect refusal("nowhere/book") == :not_made(:missing) and not io.exists("nowhere")
  expect refusal("folder") == :refused(:not_a_notebook)
}

test "a notebook is in use, by any name, until its game ends" {
  var file = open()
  file_details.make_symlink("book", "link")
  expect file.save(with_solved(1))
  expect refusal("book") == :in_use and refusal("link") == :in_use
  expect refusal("another") is none
  _ = take file
  expect open("link").saved() == with_solved(1)
}

test "a notebook that can't be written opens, and is saved once it can be" {
  Fs.files["book"] = encode(with_solved(1))
  file_details.chmod("book", 0o444)
  var file = open()
  expect file.save(with_solved(1)) and not file.save(with_solved(2))
  file_details.chmod("book", 0o644)
  expect file.save(with_solved(2)) and io.read("book") == encode(with_solved(2))
}

test "a file that's removed, or replaced by a copy, is saved and in use again" {
  var file = open()
  expect file.save(with_solved(1))
  if each(true, false) { io.remove("book") } else { io.save("book", io.read("book")) }
  expect file.save(with_solved(2)) and io.read("book") == encode(with_solved(2))
  expect refusal("book") == :in_use
}

test "a removed file that was behind a link isn't made again" {
  io.save("book", encode(with_solved(1)))
  file_details.make_symlink("book", "link")
  var file = open("link")
  io.remove("book")
  if each(false, true) { expect not file.save(with_solved(2)) }
  expect not file.finish(with_solved(1)) and not io.exists("book")
}

test "finishing writes nothing to a file that has the notebook, so it may be read-only" {
  Fs.files["book"] = first_release_file()
  file_details.chmod("book", each(0o444, 0o644))
  expect open().finish(decode(first_release_file())) and io.read("book") == first_release_file()
}

test "a different file that takes the name is left alone" {
  var file = open()
  other = each(copy "hello".bytes, encode(with_solved(5)))
  io.save("book", other)
  expect not file.save(with_solved(1)) and io.read("book") == other
}

test "a power cut at any point of two saves leaves the last that worked, or the next" {
  (first, second, third) = each((0, 1, 2), (1, 1000, 1001), (1000, 1001, 3))
  Fs.garbles_torn_writes = each(false, true)
  var file = NotebookFile.open("book", with_solved(first))
  Disk.power_loss_after = each(0..=14)
  allowed: List<Int> = if not file.save(with_solved(second)) {
    [first, second]
  } else if not file.save(with_solved(third)) {
    [second, third]
  } else {
    [third]
  }

  _ = take file
  Disk.restart(each(0..10))
  reopened = open()
  expect allowed.any(trenches => reopened.saved() == with_solved(trenches))
}

test "after a save fails at any point, a power cut during the next loses nothing that was saved" {
  var file = NotebookFile.open("book", with_solved(1000))
  Fs.failing_changes = [each(0..7)]
  expect not file.save(with_solved(1001))

  // The next save may be another game's.
  if each(false, true) {
    _ = take file
    file = open()
  }

  Disk.power_loss_after = each(0..=10)
  allowed: List<Int> = if file.save(with_solved(2000)) { [2000] } else { [1000, 1001, 2000] }
  _ = take file
  Disk.restart(each(0..5))
  reopened = open()
  expect allowed.any(trenches => reopened.saved() == with_solved(trenches))
}

test "what two failed saves have left is told from another program's copy" {
  var file = NotebookFile.open("book", with_solved(1))
  for trenches in [2, 3] {
    Fs.failing_changes = [each(0..7)]
    expect not file.save(with_solved(trenches))
  }

  if each(false, true) { Fs.drop_cache() }
  is_copied_over = each(false, true)
  if is_copied_over { copy_in(encode(with_solved(9))) }
  expect file.save(with_solved(4)) == not is_copied_over
  expect io.read("book") == encode(with_solved(if is_copied_over { 9 } else { 4 }))
}

test "a game finishes a save that was cut short, even if nothing has changed" {
  var file = open()
  Fs.failing_changes = [each(0..7)]
  expect not file.save(with_solved(1))
  _ = take file

  var next = open()
  shown = copy next.saved()
  expect next.save(shown)
  _ = take next
  Disk.restart(each(0..10))
  expect open().saved() == shown
}

test "the first release's file isn't written until its notebook has changed" {
  Fs.files["book"] = first_release_file()
  file_details.chmod("book", each(0o444, 0o644))
  var file = open()
  expect file.save(decode(first_release_file())) and io.read("book") == first_release_file()
}

test "the last saved notebook may be copied back in the first release's layout" {
  var file = open()
  expect file.save(decode(first_release_file()))
  copy_in(first_release_file())
  expect file.save(with_solved(1)) and io.read("book") == encode(with_solved(1))
}

test "a power cut at any point of the first save over the first release's file loses nothing" {
  io.save("book", first_release_file())
  var file = open()
  before = copy file.saved()

  // A backup of it may have been put back, after a save in today's layout.
  if each(false, true) {
    expect file.save(with_solved(1)) and file.save(before)
    if each(false, true) {
      io.save("book", first_release_file())
    } else {
      copy_in(first_release_file())
    }
  }

  Fs.garbles_torn_writes = each(false, true)
  Disk.power_loss_after = each(0..=10)
  is_saved = file.save(with_solved(2))
  _ = take file
  Disk.restart(each(0..10))
  reopened = open()
  expect reopened.saved() == with_solved(2) or (not is_saved and reopened.saved() == before)
}

// So few that a notebook is often one that the game has saved, or has wanted to.
type Trenches = Int where 0 <= it <= 3

// What another program may put in the file. The last four are made from the last saved notebook.
type Contents =
  | notebook(Trenches)
  | other(List<u8>)
  | last_saved
  | byte_changed(u8)
  | resized(u8)
  | padded_to_two_halves

fn Contents.bytes(self, last_saved: [u8]) -> List<u8> {
  var bytes = copy last_saved
  match self {
    :notebook(trenches) => bytes = encode(with_solved(trenches))
    :other(other) => bytes = other
    :last_saved => {}
    :byte_changed(at) => bytes[Int(at) % last_saved.size] +%= 1
    :resized(size) => bytes = List.filled_by(Int(size), at => last_saved.get(at) else 0)
    :padded_to_two_halves => bytes.grow_to(8192, 'x')
  }

  bytes
}

// A save makes up to ten changes to the disk.
type Change = Int where 0 <= it < 10

type Step =
  | save(Trenches)
  | save_failing_at(Change)
  | copy_in(Contents)
  | move_in(Contents)
  | remove

type Steps = List<Step> where it.size <= 20

test "a save never writes over what another program put there, and otherwise works" (steps: Steps) {
  run_as_written()
  var file = open(), last_saved = Notebook.new(), has_failed_partway = false
  var foreign: List<u8>? = none
  for i, step in steps {
    match step {
      :save(trenches) => {
        notebook = with_solved(trenches)
        is_saved = file.save(notebook)
        if notebook != last_saved { expect is_saved == (foreign is none) }
        if is_saved and notebook != last_saved { expect io.read("book") == encode(notebook) }
        if is_saved { (last_saved, has_failed_partway) = (notebook, false) }
      }
      :save_failing_at(change) => {
        Fs.failing_changes = [change]
        notebook = with_solved(10 + i)
        is_saved = file.save(notebook)
        if is_saved { last_saved = notebook }
        if foreign is none { has_failed_partway = not is_saved }
        Fs.failing_changes = []
      }
      :copy_in(contents) | :move_in(contents) => {
        // This is past the limit that README.md gives, and the next test has it.
        if has_failed_partway and contents is :padded_to_two_halves { continue }
        bytes = contents.bytes(encode(last_saved))
        if step is :copy_in(_) { copy_in(bytes) } else { io.save("book", bytes) }
        foreign = if bytes == encode(last_saved) { none } else { bytes }
      }
      :remove => {
        io.remove("book")
        foreign = none
      }
    }

    if foreign is some(bytes) { expect io.read("book") == bytes }
  }

  expect file.save(with_solved(5)) == (foreign is none)
  expect io.read("book") == (foreign else encode(with_solved(5)))
}

test "after a save fails partway, a file that opens as the last saved notebook counts as its work" {
  var file = open()
  Fs.failing_changes = [each(0..7)]
  expect not file.save(with_solved(1))
  copy_in(Contents.padded_to_two_halves.bytes(encode(Notebook.new())))
  expect file.save(with_solved(1)) and io.read("book") == encode(with_solved(1))
}
