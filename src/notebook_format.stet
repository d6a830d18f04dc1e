// A notebook as bytes: a signature, a checksum, the size of the body, and then the body.
//
// Between saves, a file holds just that. During a save it has two halves, each a whole number of
// disk blocks, and at least one of them starts with a whole copy of the notebook.
import bytes
import crc
import ./notebook { Notebook }

pub const signature = "Where the Mole Went: field notebook\n"
const checksum_at = signature.size
const size_at = checksum_at + 4
const body_at = size_at + 4
const block_size = 4096

pub type Unreadable = not_a_notebook | damaged

pub fn encode(notebook: Notebook) -> List<u8> { with_header(bytes.encode(notebook)) }

fn with_header(body: [u8]) -> List<u8> {
  concat([signature, crc.crc32(0, body).le_bytes(), u32(body.size).le_bytes(), body])
}

// The size of each half of a file that has room for copies of this size.
pub fn half_size(copy_size: Size) -> Int { copy_size.round_up(block_size) }

fn has_two_halves(file_size: Size) -> Bool { file_size > 0 and file_size % (2 * block_size) == 0 }

// Where a copy may start in a file of this size.
pub fn copy_offsets(file_size: Size) -> List<Size> {
  if has_two_halves(file_size) { [0, file_size / 2] } else { [0] }
}

pub fn decode(contents: [u8]) -> Notebook {
  // This also tests the Notebook's claims, such as that each tunnel can be laid in its trench.
  bytes.try_decode<Notebook>(whole_copy(contents)[body_at..]) else fail Unreadable.damaged
}

// Returns the first copy in a file that's neither cut short nor changed.
pub fn whole_copy(contents: [u8]) -> [u8] {
  for at in copy_offsets(contents.size) {
    body = whole_body(contents[at..]) else continue
    if body_at + body.size != contents.size and not has_two_halves(contents.size) { break }
    return contents[at..at + body_at + body.size]
  }

  fail if contents.starts_with(signature) { Unreadable.damaged } else { Unreadable.not_a_notebook }
}

// Returns the body of the notebook that these bytes start with, unless it's cut short or changed.
fn whole_body(contents: [u8]) -> [u8]? {
  if not contents.starts_with(signature) { return none }
  body = try contents.slice(body_at, body_at + Int(try contents.le32(size_at)))
  if contents.le32(checksum_at) == crc.crc32(0, body) { body } else { none }
}
