// Writes books for the tests, from the words of FORMAT.md.
import cursor
import leb128

// Every font here has these letters, and each is half as wide as the font's size.
fn alphabet() -> List<Char> {
  List.filled_by(94, i => Char(u8(0x21 + i))) + "é´".char_list()
}

pub fn font(number: u64, name: Str, size: u32) -> List<u8> {
  var out = List<u8>()
  leb128.put(edit out, number)
  cursor.put_length_prefixed(edit out, name)
  out.put_be32(size)
  leb128.put(edit out, u64(alphabet().size))
  for letter in alphabet() {
    out.put_be32(u32(Int(letter)))
    out.put_be32(size / 2)
  }

  out
}

pub fn usual_fonts() -> List<u8> {
  font(0, "Roman", 10) + font(1, "Italic", 10) + font(2, "Roman", 6)
}

pub const save: List<u8> = [4]
pub const restore: List<u8> = [5]

pub fn select(number: u64) -> List<u8> { command(1, number) }
pub fn right(distance: Int) -> List<u8> { command(2, leb128.zigzag(distance)) }
pub fn down(distance: Int) -> List<u8> { command(3, leb128.zigzag(distance)) }
pub fn set(letter: Char) -> List<u8> { command(6, u64(Int(letter))) }
pub fn put(letter: Char) -> List<u8> { command(7, u64(Int(letter))) }

fn command(byte: u8, operand: u64) -> List<u8> {
  var out: List<u8> = [byte]
  leb128.put(edit out, operand)
  out
}
