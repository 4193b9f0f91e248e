// The outer layer of the file format, which FORMAT.md describes. The font table and each page's
// commands are only runs of bytes here.
must only panic explicitly

import crc
import cursor
import leb128
import ./fields { after_block, after_varint, first_block, has_block, has_varint }

const book_signature = "BOOK\u{1}"
const replacements_signature = "REDO\u{1}"
const checksum_size = 4

// One edition, as the typesetter wrote it.
pub data Book { font_table: List<u8>, pages: List<List<u8>> }

// `page_count` is that of the whole new edition.
pub data Replacements {
  font_table: List<u8>,
  pages_per_sheet: u16,
  page_count: Size,
  sheets: List<Sheet>,
}

pub data Sheet { number: Size, pages: List<List<u8>> }

pub table Damage | message: Str {
  not_a_book     | "it isn't a typeset book"
  bad_checksum   | "its checksum is wrong, so it's damaged or cut short"
  bad_length     | "a length or a count doesn't match the bytes that follow it"
}

pub fn decode_book(file: [u8]) -> Book fails Damage {
  claim if succeeds { is_sealed(file) }

  // A file is accepted exactly when it holds a book, and that's the book that's returned.
  claim if succeeds { holds_book(file, result) }
  claim every book: Book {
    if holds_book(file, book) { succeeds and result == book }
  }

  // Whatever book a typesetter writes is read back whole.
  claim every written: Book {
    if is_sealed(file) and file[..file.size - 4] == book_bytes(written) {
      succeeds and result == written
    }
  }

  if not file.starts_with(book_signature) { fail Damage.not_a_book }
  var input = cursor.new(unseal(file))
  book = read_book(edit input) catch _ { fail Damage.bad_length }
  if not input.is_at_end() { fail Damage.bad_length }
  book
}

fn read_book(edit input: cursor.Cursor) -> Book {
  claim if succeeds and input.rest.is_empty() { has_fields_of(old input.rest, result) }
  claim every book: Book {
    if has_fields_of(old input.rest, book) { succeeds and result == book and input.rest.is_empty() }
  }

  claim every written: Book {
    if old input.rest == book_bytes(written) {
      succeeds and result == written and input.rest.is_empty()
    }
  }

  _ = input.bytes(book_signature.size)
  font_table = read_block(edit input)
  Book { font_table, pages: read_pages(edit input) }
}

pub fn holds_replacements(file: [u8]) -> Bool { file.starts_with(replacements_signature) }

pub fn encode_replacements(replacements: Replacements) -> List<u8> {
  claim is_sealed(result) and result[..result.size - 4] == replacements_bytes(replacements)

  var out = copy replacements_signature.bytes
  cursor.put_length_prefixed(edit out, replacements.font_table)
  out.put_be16(replacements.pages_per_sheet)
  leb128.put(edit out, u64(replacements.page_count))
  write_sheets(edit out, replacements.sheets)
  out.put_be32(crc.crc32(0, out))
  out
}

pub fn decode_replacements(file: [u8]) -> Replacements fails Damage {
  claim if succeeds { is_sealed(file) }
  claim every written: Replacements {
    if is_sealed(file) and file[..file.size - 4] == replacements_bytes(written) {
      succeeds and result == written
    }
  }

  if not holds_replacements(file) { fail Damage.not_a_book }
  var input = cursor.new(unseal(file))
  replacements = read_replacements(edit input) catch _ { fail Damage.bad_length }
  if not input.is_at_end() { fail Damage.bad_length }
  replacements
}

// The file of replacements holds exactly the sheets that were put in it.
pub proof fn replacements_read_back(replacements: Replacements) {
  claim decode_replacements(encode_replacements(replacements)) == replacements
}

fn read_replacements(edit input: cursor.Cursor) -> Replacements {
  claim every written: Replacements {
    if old input.rest == replacements_bytes(written) {
      succeeds and result == written and input.rest.is_empty()
    }
  }

  _ = input.bytes(replacements_signature.size)
  font_table = read_block(edit input)
  pages_per_sheet = input.be16()
  page_count = input.varint_size()
  Replacements { font_table, pages_per_sheet, page_count, sheets: read_sheets(edit input) }
}

fn write_sheets(edit out: List<u8>, sheets: [Sheet]) {
  claim out == old out + sheets_bytes(sheets)

  leb128.put(edit out, u64(sheets.size))
  for at, sheet in sheets {
    invariant out == old out + leb128.encoding(sheets.size) + sheets[..at].flat_map(sheet_bytes)

    leb128.put(edit out, u64(sheet.number))
    write_pages(edit out, sheet.pages)
  }
}

fn read_sheets(edit input: cursor.Cursor) -> List<Sheet> {
  claim every written: List<Sheet> {
    if (old input.rest).starts_with(sheets_bytes(written)) {
      succeeds and result == written and old input.rest == sheets_bytes(written) + input.rest
    }
  }

  count = input.varint_size()
  var sheets = List<Sheet>()
  for at in 0..count {
    invariant every written: List<Sheet> {
      if (old input.rest).starts_with(sheets_bytes(written)) {
        count == written.size
          and sheets == written[..at]
          and old input.rest
            == leb128.encoding(count) + written[..at].flat_map(sheet_bytes) + input.rest
      }
    }

    sheets.push(read_sheet(edit input))
  }

  sheets
}

fn read_sheet(edit input: cursor.Cursor) -> Sheet {
  claim every written: Sheet {
    if (old input.rest).starts_with(sheet_bytes(written)) {
      succeeds and result == written and old input.rest == sheet_bytes(written) + input.rest
    }
  }

  number = input.varint_size()
  Sheet { number, pages: read_pages(edit input) }
}

fn write_pages(edit out: List<u8>, pages: [List<u8>]) {
  claim out == old out + pages_bytes(pages)

  leb128.put(edit out, u64(pages.size))
  for at, commands in pages {
    invariant out == old out + leb128.encoding(pages.size) + pages[..at].flat_map(block_bytes)

    cursor.put_length_prefixed(edit out, commands)
  }
}

fn read_pages(edit input: cursor.Cursor) -> List<List<u8>> {
  claim if succeeds {
    starts_with_pages(old input.rest, result)
      and input.rest == after_blocks(after_varint(old input.rest), result.size)
  }

  claim every held: List<List<u8>> {
    if starts_with_pages(old input.rest, held) { succeeds and result == held }
  }

  claim every written: List<List<u8>> {
    if (old input.rest).starts_with(pages_bytes(written)) {
      succeeds and result == written and old input.rest == pages_bytes(written) + input.rest
    }
  }

  count = input.varint_size()
  var pages = List<List<u8>>()
  for at in 0..count {
    invariant pages.size == at and starts_with_blocks(after_varint(old input.rest), pages)
    invariant input.rest == after_blocks(after_varint(old input.rest), at)
    invariant every written: List<List<u8>> {
      if (old input.rest).starts_with(pages_bytes(written)) {
        count == written.size
          and pages == written[..at]
          and old input.rest
            == leb128.encoding(count) + written[..at].flat_map(block_bytes) + input.rest
      }
    }

    pages.push(read_block(edit input))
  }

  pages
}

fn read_block(edit input: cursor.Cursor) -> List<u8> {
  claim succeeds == has_block(old input.rest)
  claim if succeeds {
    result == first_block(old input.rest) and input.rest == after_block(old input.rest)
  }

  claim every written: List<u8> {
    if (old input.rest).starts_with(block_bytes(written)) {
      succeeds and result == written and old input.rest == block_bytes(written) + input.rest
    }
  }

  copy input.length_prefixed()
}

// The file ends with the checksum of everything before it.
pub spec fn is_sealed(file: [u8]) -> Bool {
  file.size >= 4 and file.be32(file.size - 4) == crc.crc32(0, file[..file.size - 4])
}

// Returns what comes before the checksum.
fn unseal(file: [u8]) -> [u8] fails Damage {
  if file.size < checksum_size { fail Damage.bad_checksum }
  contents = file[..file.size - checksum_size]
  if file.be32(contents.size) != crc.crc32(0, contents) { fail Damage.bad_checksum }
  contents
}

// What FORMAT.md says of a book. Every byte of the file belongs to one of its fields.
pub spec fn holds_book(file: [u8], book: Book) -> Bool {
  file.starts_with("BOOK\u{1}") and is_sealed(file) and has_fields_of(file[..file.size - 4], book)
}

spec fn has_fields_of(contents: [u8], book: Book) -> Bool {
  if contents.size < 5 { return false }
  pages = after_block(contents[5..])
  starts_with_block(contents[5..], book.font_table)
    and starts_with_pages(pages, book.pages)
    and after_blocks(after_varint(pages), book.pages.size).is_empty()
}

spec fn starts_with_pages(bytes: [u8], pages: [List<u8>]) -> Bool {
  has_varint(bytes)
    and leb128.first(bytes) == pages.size
    and starts_with_blocks(after_varint(bytes), pages)
}

spec fn starts_with_blocks(bytes: [u8], blocks: [List<u8>]) -> Bool {
  every at in 0..blocks.size { starts_with_block(after_blocks(bytes, at), blocks[at]) }
}

spec fn starts_with_block(bytes: [u8], block: [u8]) -> Bool {
  has_block(bytes) and first_block(bytes) == block
}

spec fn after_blocks(bytes: [u8], count: Int) -> [u8] {
  if count <= 0 { bytes } else { after_block(after_blocks(bytes, count - 1)) }
}

// The bytes of each part of a file, as FORMAT.md gives them, with the shortest varints.

spec fn book_bytes(book: Book) -> List<u8> {
  book_signature.bytes + block_bytes(book.font_table) + pages_bytes(book.pages)
}

spec fn replacements_bytes(replacements: Replacements) -> List<u8> {
  replacements_signature.bytes
    + block_bytes(replacements.font_table)
    + big_endian_bytes(Int(replacements.pages_per_sheet), 2)
    + leb128.encoding(replacements.page_count)
    + sheets_bytes(replacements.sheets)
}

spec fn sheets_bytes(sheets: [Sheet]) -> List<u8> {
  leb128.encoding(sheets.size) + sheets.flat_map(sheet_bytes)
}

spec fn sheet_bytes(sheet: Sheet) -> List<u8> {
  leb128.encoding(sheet.number) + pages_bytes(sheet.pages)
}

spec fn pages_bytes(pages: [List<u8>]) -> List<u8> {
  leb128.encoding(pages.size) + pages.flat_map(block_bytes)
}

spec fn block_bytes(block: List<u8>) -> List<u8> { leb128.encoding(block.size) + block }
