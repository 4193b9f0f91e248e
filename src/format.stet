// The outer layer of the file format, which FORMAT.md describes. The font table and each page's
// commands are only runs of bytes here.
must only panic explicitly

import crc
import cursor

const book_signature = "BOOK\u{1}"
const checksum_size = 4

// One edition, as the typesetter wrote it.
pub data Book { font_table: List<u8>, pages: List<List<u8>> }

pub table Damage | message: Str {
  not_a_book     | "it isn't a typeset book"
  bad_checksum   | "its checksum is wrong, so it's damaged or cut short"
  bad_length     | "a length or a count doesn't match the bytes that follow it"
}

pub fn decode_book(file: [u8]) -> Book fails Damage {
  claim if succeeds { is_sealed(file) }

  if not file.starts_with(book_signature) { fail Damage.not_a_book }
  var input = cursor.new(unseal(file))
  book = read_book(edit input) catch _ { fail Damage.bad_length }
  if not input.is_at_end() { fail Damage.bad_length }
  book
}

fn read_book(edit input: cursor.Cursor) -> Book {
  _ = input.bytes(book_signature.size)
  font_table = copy input.length_prefixed()
  Book { font_table, pages: read_pages(edit input) }
}

fn read_pages(edit input: cursor.Cursor) -> List<List<u8>> {
  count = input.varint_size()
  var pages = List<List<u8>>()
  for _ in 0..count { pages.push(copy input.length_prefixed()) }
  pages
}

// The file ends with the checksum of everything before it.
pub spec fn is_sealed(file: [u8]) -> Bool {
  file.size >= 4 and file.be32(file.size - 4) == crc.crc32(0, file[..file.size - 4])
}

// Returns what comes before the checksum.
fn unseal(file: [u8]) -> [u8] fails Damage {
  if file.size < checksum_size { fail Damage.bad_checksum }
  contents = file[..file.size - checksum_size]
  if file.be32(contents.size) != crc.crc32(0, contents) { fail Damage.bad_checksum }
  contents
}
