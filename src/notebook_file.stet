// The file that a notebook is kept in.
//
// A game locks the file itself, so that another is kept out whatever name or link it comes by. A
// file that was renamed into its place wouldn't have that lock, so saves write in place.
// Other programs ignore the lock, so each save first looks at what the file holds.
import crc
import io
import system
import ./notebook { Notebook }
import ./notebook_format {
  Unreadable, copy_offsets, decode, encode, half_size, signature, whole_copy,
}

pub type NotebookFile {
  path: Path,
  locked: io.File,
  // What the file held when it was opened, or after the last save that worked.
  pub readonly saved: Notebook,
  // That notebook as the file has it. An earlier release's bytes aren't those that `encode` gives.
  saved_bytes: List<u8>,
  // True if the last save, in this game or an earlier one, failed or was cut short.
  is_unfinished: Bool,
  // The checksum of each copy that a save may have left in the file, since the last one that
  // finished.
  leftovers: Set<u32> = Set(),
}

pub type OpenError =
  | unreadable(system.FsError)
  | not_made(system.FsError)
  | in_use
  | refused(Unreadable)

// Opens and locks the file, without changing it. If it's missing, it's made from `if_missing`.
pub fn NotebookFile.open(path: Path, if_missing: Notebook) -> NotebookFile {
  locked = open_or_make(path, if_missing) catch io.Error(e) { fail OpenError.unreadable(e.reason) }
  lock_and_read(path, locked) catch e {
    fail match e {
      io.Error { reason: :busy, .. } => OpenError.in_use
      io.Error(error) => OpenError.unreadable(error.reason)
      Unreadable(reason) => OpenError.refused(reason)
    }
  }
}

fn open_or_make(path: Path, notebook: Notebook) -> io.File {
  if io.stat(path) is some(stat) {
    if stat.kind is not :file { fail OpenError.refused(:not_a_notebook) }
  } else {
    // If another game makes it first, the lock decides who plays.
    io.save_new(path, encode(notebook)) catch e {
      if e.reason is not :exists { fail OpenError.not_made(e.reason) }
    }
  }

  io.open_to_write(path, create: false) catch io.Error { reason: :denied | :read_only, .. } {
    open_read_only(path)
  }
}

// Unlike the handle that `io.open` gives, this one can take an exclusive lock.
fn open_read_only(path: Path) -> io.File {
  match Disk.open(:path(path), :manage, :default) {
    :ok(handle) => io.File.of(handle, path.display())
    :failed(reason) => fail io.error(path, reason)
  }
}

fn lock_and_read(path: Path, take file: io.File) -> NotebookFile {
  file.lock(wait: 0s)
  (saved_bytes, is_unfinished) = read_whole_copy(file)
  var opened = NotebookFile {
    path,
    locked: file,
    saved: decode(saved_bytes),
    saved_bytes,
    is_unfinished,
  }

  if is_unfinished { opened.leftovers.add(checksum(saved_bytes)) }
  opened
}

// Returns the copy that the file opens as, and whether the file has anything else.
fn read_whole_copy(file: io.File) -> (List<u8>, Bool) {
  // Some other file may be too large to read.
  if not copy_offsets(file.size())
      .any(at => file.read_exact(at, signature.size) == signature.bytes) {
    fail Unreadable.not_a_notebook
  }

  contents = file.read_all()
  whole = whole_copy(contents)
  (whole, contents.size != whole.size)
}

// Returns true if this notebook has been saved, and would last through a power cut. If it was saved
// already, this doesn't look at the file.
pub fn NotebookFile.save(edit self, notebook: Notebook) -> Bool {
  claim if result { @saved == notebook }

  if notebook == @saved and not @is_unfinished { return true }
  encoded = encode(notebook)
  @write(encoded) catch _ {
    @is_unfinished = true
    return false
  }

  (@saved, @saved_bytes, @is_unfinished) = (notebook, encoded, false)
  @leftovers.clear()
  true
}

// The last save of a game. Returns true only if the file still has this notebook, changed or not.
pub fn NotebookFile.finish(take self, notebook: Notebook) -> Bool {
  if not @save(notebook) { return false }
  _ = @reclaim() catch _ { return false }
  true
}

fn NotebookFile.write(edit self, encoded: [u8]) {
  before = @reclaim()

  // A handle is no use once a sync has failed, so each save has its own.
  file = io.open_to_write(@path, create: false)
  if not file.stat().is_same_file(@locked.stat()) { fail file.error(:changed) }
  overwrite(file, before, encoded) catch e {
    @leftovers.extend([checksum(before), checksum(encoded)])
    fail e
  }
}

// Makes sure that the name leads to a file that this game has locked and may write over, and
// returns the copy in it. A file that has been removed is made again.
fn NotebookFile.reclaim(edit self) -> List<u8> {
  if io.stat(@path) is some(named) and named.is_same_file(@locked.stat()) {
    return @own_copy_in(@locked)
  }

  other = NotebookFile.open(@path, if_missing: @saved)
  found = @own_copy_in(other.locked)
  @locked = take other.locked
  found
}

// Fails unless the file holds just the last saved notebook, or what an unfinished save has left.
fn NotebookFile.own_copy_in(self, file: io.File) -> List<u8> {
  (found, has_more) = read_whole_copy(file)
  is_last_saved = not has_more and (found == @saved_bytes or decode(found) == @saved)
  if not (is_last_saved or @leftovers.has(checksum(found))) { fail file.error(:changed) }
  found
}

fn checksum(bytes: [u8]) -> u32 { crc.crc32(0, bytes) }

// Wherever this stops, the file has a whole copy of the old contents or of the new.
fn overwrite(file: io.File, before: [u8], after: [u8]) {
  // A save that was cut short may have left the only whole copy in the second half.
  if file.size() != before.size { leave_just(file, before) }

  half = half_size(max(before.size, after.size))
  file.resize(2 * half)
  file.sync()  // Otherwise a power cut could leave a size that looks like damage.
  file.write_at(half, after)
  file.sync()
  leave_just(file, after)
}

fn leave_just(file: io.File, contents: [u8]) {
  file.write_at(0, contents)
  file.sync()
  file.resize(contents.size)
}
