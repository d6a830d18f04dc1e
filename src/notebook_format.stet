// A notebook as bytes: a signature, a checksum, the size of the body, and then the body.
import bytes
import crc
import ./notebook { Notebook }

pub const signature = "Where the Mole Went: field notebook\n"
const checksum_at = signature.size
const size_at = checksum_at + 4
const body_at = size_at + 4

pub type Unreadable = not_a_notebook | damaged

pub fn encode(notebook: Notebook) -> List<u8> { with_header(bytes.encode(notebook)) }

fn with_header(body: [u8]) -> List<u8> {
  concat([signature, crc.crc32(0, body).le_bytes(), u32(body.size).le_bytes(), body])
}

pub fn decode(contents: [u8]) -> Notebook {
  if not contents.starts_with(signature) { fail Unreadable.not_a_notebook }
  body = whole_body(contents) else fail Unreadable.damaged
  if body_at + body.size != contents.size { fail Unreadable.damaged }

  // This also tests the Notebook's claims, such as that each tunnel can be laid in its trench.
  bytes.try_decode<Notebook>(body) else fail Unreadable.damaged
}

// Returns the body of the notebook that these bytes start with, unless it's cut short or changed.
fn whole_body(contents: [u8]) -> [u8]? {
  if not contents.starts_with(signature) { return none }
  body = try contents.slice(body_at, body_at + Int(try contents.le32(size_at)))
  if contents.le32(checksum_at) == crc.crc32(0, body) { body } else { none }
}
