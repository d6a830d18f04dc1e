// The file that a notebook is kept in.
//
// A game locks the file itself, so that another is kept out whatever name or link it comes by. A
// file that was renamed into its place wouldn't have that lock, so saves write in place.
// Other programs ignore the lock, so each save first looks at what the file holds.
import io
import system
import ./notebook { Notebook }
import ./notebook_format { Unreadable, copy_offsets, encode, half_size, signature, whole_copy }
import ./own_contents { OwnContents, Reading }

pub type NotebookFile { path: Path, locked: io.File, own: OwnContents }

pub type OpenError =
  | unreadable(system.FsError)
  | not_made(system.FsError)
  | in_use
  | refused(Unreadable)

// Opens and locks the file, without changing it. If it's missing, it's made from `if_missing`.
pub fn NotebookFile.open(path: Path, if_missing: Notebook) -> NotebookFile {
  locked = open_or_make(path, if_missing) catch io.Error(e) { fail OpenError.unreadable(e.reason) }
  lock_and_read(path, locked) catch e {
    fail match e {
      io.Error { reason: :busy, .. } => OpenError.in_use
      io.Error(error) => OpenError.unreadable(error.reason)
      Unreadable(reason) => OpenError.refused(reason)
    }
  }
}

fn open_or_make(path: Path, notebook: Notebook) -> io.File {
  if io.stat(path) is some(stat) {
    if stat.kind is not :file { fail OpenError.refused(:not_a_notebook) }
  } else {
    // If another game makes it first, the lock decides who plays.
    io.save_new(path, encode(notebook)) catch e {
      if e.reason is not :exists { fail OpenError.not_made(e.reason) }
    }
  }

  io.open_to_write(path, create: false) catch io.Error { reason: :denied | :read_only, .. } {
    open_read_only(path)
  }
}

// Unlike the handle that `io.open` gives, this one can take an exclusive lock.
fn open_read_only(path: Path) -> io.File {
  match Disk.open(:path(path), :manage, :default) {
    :ok(handle) => io.File.of(handle, path.display())
    :failed(reason) => fail io.error(path, reason)
  }
}

fn lock_and_read(path: Path, take file: io.File) -> NotebookFile {
  file.lock(wait: 0s)
  own = OwnContents.on_opening(read_contents(file))
  NotebookFile { path, locked: file, own }
}

fn read_contents(file: io.File) -> Reading {
  // Some other file may be too large to read.
  if not copy_offsets(file.size())
      .any(at => file.read_exact(at, signature.size) == signature.bytes) {
    fail Unreadable.not_a_notebook
  }

  contents = file.read_all()
  whole = whole_copy(contents)
  Reading { whole_copy: whole, has_other_bytes: contents.size != whole.size }
}

// What the file held when it was opened, or after the last save that worked.
pub fn NotebookFile.saved(self) -> read Notebook { @own.notebook }

// Returns true if this notebook has been saved, and would last through a power cut. If it was saved
// already, this doesn't look at the file.
pub fn NotebookFile.save(edit self, notebook: Notebook) -> Bool {
  claim if result { @saved() == notebook }

  if not @own.needs_saving(notebook) { return true }

  // Encoding comes first, so that nothing slow is between looking at the file and writing it.
  after = encode(notebook)
  (file, before) = @open_to_overwrite() catch _ {
    @own.record_failure()
    return false
  }

  overwrite(file, before, after) catch _ {
    @own.record_failure_between(before, after)
    return false
  }

  @own = OwnContents.after_saving(notebook, after)
  true
}

// The last save of a game. Returns true only if the file still has this notebook, changed or not.
pub fn NotebookFile.finish(take self, notebook: Notebook) -> Bool {
  if not @save(notebook) { return false }
  @lock_named_file() catch _ { return false }
  @own.recognizes(read_contents(@locked) catch _ { return false })
}

// Returns a handle to write with, and the copy that's there. Fails unless that's this game's own.
fn NotebookFile.open_to_overwrite(edit self) -> (io.File, List<u8>) {
  @lock_named_file()
  found = read_contents(@locked)
  if not @own.recognizes(found) { fail @locked.error(:changed) }

  // A handle is no use once a sync has failed, so each save has its own.
  file = io.open_to_write(@path, create: false)
  if not file.stat().is_same_file(@locked.stat()) { fail file.error(:changed) }
  (file, found.whole_copy)
}

// Makes sure that `locked` is the file that the name leads to now. One that has been removed is
// made again. If a file that isn't this game's own has taken the name, the lock stays where it was.
fn NotebookFile.lock_named_file(edit self) {
  if io.stat(@path) is some(named) and named.is_same_file(@locked.stat()) { return }
  other = open_or_make(@path, @saved())
  other.lock(wait: 0s)
  if not @own.recognizes(read_contents(other)) { fail other.error(:changed) }
  @locked = other
}

// Wherever this stops, the file has a whole copy of the old contents or of the new.
fn overwrite(file: io.File, before: [u8], after: [u8]) {
  // A save that was cut short may have left the only whole copy in the second half.
  if file.size() != before.size { leave_just(file, before) }

  half = half_size(max(before.size, after.size))
  file.resize(2 * half)
  file.sync()  // Otherwise a power cut could leave a size that looks like damage.
  file.write_at(half, after)
  file.sync()
  leave_just(file, after)
}

fn leave_just(file: io.File, contents: [u8]) {
  file.write_at(0, contents)
  file.sync()
  file.resize(contents.size)
}
