// A notebook's file, byte for byte as the first release wrote it.
import codec
import ../notebook_format { signature }

// Level 1 has three stars and a hint, and the player is two pieces into level 2.
pub fn first_release_file() -> List<u8> {
  hex = "eb80f2b83a000000"
    + "83df4915baabed640182e9ec35f00164c03afec06348c00655c0634802"
    + "82e9ec35f00162c00655c0ac84026282447ce9ec0101820d62767c0301"
  concat([signature, codec.from_hex(hex) else panic("it's hex")])
}
