fn with_checksum(contents: [u8]) -> List<u8> {
  concat([contents, crc.crc32(0, contents).be_bytes()])
}

// The font table is "f", and the pages are "ab" and a blank one.
fn sample() -> List<u8> {
  with_checksum(['B', 'O', 'O', 'K', 1, 1, 'f', 2, 2, 'a', 'b', 0])
}

test "a book, worked by hand" {
  expect decode_book(sample()) == Book { font_table: ['f'], pages: [['a', 'b'], []] }
}

test "a varint may be longer than it needs to be" {
  file = with_checksum(['B', 'O', 'O', 'K', 1, 0x81, 0, 'f', 0x82, 0, 2, 'a', 'b', 0x80, 0x80, 0])
  expect decode_book(file) == decode_book(sample())
}

test "other files and other versions are refused" {
  expect decode_book(each("", "%PDF-1.7", "BOOK\u{2}")) fails :not_a_book
}

test "a book that's cut short anywhere is refused" {
  expect decode_book(sample()[..each(0..sample().size)]) fails _
}

test "a book with any one bit flipped is refused" {
  var file = sample()
  file[each(0..file.size)] ^= u8(1) << each(0..8)
  expect decode_book(file) fails _
}

test "counts have to match the contents, even under a right checksum" {
  expect decode_book(with_checksum(['B', 'O', 'O', 'K', 1, 0, 2, 0])) fails :bad_length
  expect decode_book(with_checksum(['B', 'O', 'O', 'K', 1, 0, 1, 0, 0])) fails :bad_length
  expect decode_book(with_checksum([
    'B', 'O', 'O', 'K', 1, 0, 0xff, 0xff, 0xff, 0xff, 0x7f,
  ])) fails :bad_length
}

test "a file of replacements, worked by hand" {
  sheet = Sheet { number: 150, pages: [['a', 'b'], []] }
  replacements = Replacements {
    font_table: ['f'],
    pages_per_sheet: 2,
    page_count: 299,
    sheets: [sheet],
  }

  file =
    with_checksum(['R', 'E', 'D', 'O', 1, 1, 'f', 0, 2, 0xab, 2, 1, 0x96, 1, 2, 2, 'a', 'b', 0])

  expect encode_replacements(replacements) == file
  expect decode_replacements(file) == replacements
  expect decode_replacements(file[..file.size - 1]) fails :bad_checksum
  expect decode_book(file) fails :not_a_book
}

test "a file of replacements with bytes missing or left over is refused" {
  expect decode_replacements(sample()) fails :not_a_book
  expect decode_replacements(with_checksum([
    'R', 'E', 'D', 'O', 1, 0, 0, 2, 1, 1,
  ])) fails :bad_length
  expect decode_replacements(with_checksum([
    'R', 'E', 'D', 'O', 1, 0, 0, 2, 1, 0, 0,
  ])) fails :bad_length
}
