// What a game knows that its notebook's file may hold, so that it can tell its own work from
// another program's.
import crc
import ./notebook { Notebook }
import ./notebook_format { decode }

// What was found in a file. `whole_copy` is the notebook that it opens as, in bytes.
pub data Reading { whole_copy: List<u8>, has_other_bytes: Bool }

// How the last save ended, in this game or an earlier one. If it failed or was cut short, the file
// may be anywhere between two notebooks. `leftovers` then has the checksum of each copy that it may
// open as, from all the saves that have begun to write since one finished.
type LastSave = finished | unfinished(leftovers: Set<u32>)

pub type OwnContents {
  // What the file held when it was opened, or after the last save that worked.
  pub readonly notebook: Notebook,
  // That notebook's bytes, which are kept only so that `recognizes` can usually skip decoding.
  encoded: List<u8>,
  last_save: LastSave,
}

pub fn OwnContents.on_opening(take reading: Reading) -> OwnContents {
  // A save that finishes leaves nothing but its copy.
  last_save: LastSave = if reading.has_other_bytes {
    :unfinished(Set.of([checksum(reading.whole_copy)]))
  } else {
    :finished
  }

  OwnContents { notebook: decode(reading.whole_copy), encoded: reading.whole_copy, last_save }
}

pub fn OwnContents.after_saving(take notebook: Notebook, take encoded: List<u8>) -> OwnContents {
  OwnContents { notebook, encoded, last_save: :finished }
}

// The save failed before it changed the file.
pub fn OwnContents.record_failure(edit self) {
  if @last_save is :finished { @last_save = :unfinished(Set()) }
}

// The save failed somewhere on its way from one copy to the other.
pub fn OwnContents.record_failure_between(edit self, before: [u8], after: [u8]) {
  var leftovers = Set.of([checksum(before), checksum(after)])
  if @last_save is :unfinished(earlier) { leftovers.add_all(earlier) }
  @last_save = :unfinished(leftovers)
}

pub fn OwnContents.needs_saving(self, notebook: Notebook) -> Bool {
  notebook != @notebook or @last_save is not :finished
}

// True if the file holds just the last saved notebook, or what an unfinished save may have left.
pub fn OwnContents.recognizes(self, reading: Reading) -> Bool {
  if not reading.has_other_bytes and @is_last_saved(reading.whole_copy) { return true }
  @last_save is :unfinished(leftovers) and leftovers.has(checksum(reading.whole_copy))
}

// Other bytes may still be this notebook, since the first release had another layout.
fn OwnContents.is_last_saved(self, whole_copy: [u8]) -> Bool {
  whole_copy == @encoded or (decode(whole_copy) catch _ { return false }) == @notebook
}

fn checksum(bytes: [u8]) -> u32 { crc.crc32(0, bytes) }
