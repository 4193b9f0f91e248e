// A book's font table.
must only panic explicitly

import cursor
import leb128
import ./fields { after_block, after_varint, first_block, has_block, has_varint }

// What decides how a font looks. Its number doesn't, since each book numbers its own fonts.
pub data Face { name: Text, size: u32 }

Face is Ordered

pub data Font { face: Frozen<Face>, widths: Map<Char, u32> }

// The fonts of one book, by number.
pub type Fonts = Map<Int, Font>

pub table FontProblem | message: Str {
  cut_short           | "a font is cut short, or has a number that's too large"
  repeated_number     | "two fonts have the same number"
  bad_name            | "a font's name isn't UTF-8"
  zero_size           | "a font's size is 0"
  bad_letter          | "a font has a letter that's white space, or isn't Unicode"
  repeated_letter     | "a font has the same letter twice"
}

pub fn read_table(font_table: [u8]) -> Fonts fails FontProblem {
  // A table is accepted exactly when it holds some fonts, and those are the fonts that are
  // returned.
  claim if succeeds { holds_fonts(font_table, result) }
  claim every held: Fonts {
    if holds_fonts(font_table, held) { succeeds }
  }

  var input = cursor.new(font_table), fonts = Map<Int, Font>()
  while not input.is_at_end() {
    invariant starts_with_fonts(font_table, fonts)
    invariant input.rest == after_fonts(font_table, fonts.size)

    (number, font) = read_font(edit input) catch cursor.Error(_) { fail FontProblem.cut_short }
    if fonts.has(number) { fail FontProblem.repeated_number }
    fonts[number] = font
  }

  fonts
}

fn read_font(edit input: cursor.Cursor) -> (Size, Font) {
  claim if succeeds {
    starts_with_font(old input.rest, result.0, result.1)
      and input.rest == after_font(old input.rest)
  }

  claim every number: Int, held: Font {
    if starts_with_font(old input.rest, number, held) { succeeds }
  }

  number = input.varint_size()
  name = copy (input.length_prefixed().utf8() else fail FontProblem.bad_name)
  size = input.be32()
  if size == 0 { fail FontProblem.zero_size }
  (number, Font { face: Frozen.of(Face { name, size }), widths: read_widths(edit input) })
}

fn read_widths(edit input: cursor.Cursor) -> Map<Char, u32> {
  claim if succeeds {
    starts_with_widths(old input.rest, result) and input.rest == after_widths(old input.rest)
  }

  claim every held: Map<Char, u32> {
    if starts_with_widths(old input.rest, held) { succeeds }
  }

  count = input.varint_size()
  var widths = Map<Char, u32>()
  for at in 0..count {
    invariant widths.size == at and starts_with_letters(after_varint(old input.rest), widths)
    invariant input.rest == after_varint(old input.rest)[8 * at..]

    letter = Char.of(input.be32()) else fail FontProblem.bad_letter
    if letter.is_space() { fail FontProblem.bad_letter }
    if widths.has(letter) { fail FontProblem.repeated_letter }
    widths[letter] = input.be32()
  }

  widths
}

// What FORMAT.md says of a font table. No Map has a key twice, so a table that repeats a font's
// number or a letter holds nothing.
pub spec fn holds_fonts(font_table: [u8], fonts: Fonts) -> Bool {
  starts_with_fonts(font_table, fonts) and after_fonts(font_table, fonts.size).is_empty()
}

spec fn starts_with_fonts(bytes: [u8], fonts: Fonts) -> Bool {
  every at, entry in fonts.entry_list() {
    starts_with_font(after_fonts(bytes, at), entry.key, entry.value)
  }
}

spec fn after_fonts(bytes: [u8], count: Int) -> [u8] {
  if count <= 0 { bytes } else { after_font(after_fonts(bytes, count - 1)) }
}

spec fn starts_with_font(bytes: [u8], number: Int, font: Font) -> Bool {
  from_name = after_varint(bytes)
  from_size = after_block(from_name)
  has_varint(bytes)
    and leb128.first(bytes) == number
    and number <= 1 << 56
    and has_block(from_name)
    and first_block(from_name) == font.face.name.bytes
    and from_size.size >= 4
    and big_endian(from_size[..4]) == font.face.size
    and font.face.size != 0
    and starts_with_widths(from_size[4..], font.widths)
}

spec fn after_font(bytes: [u8]) -> [u8] {
  after_widths(after_bytes(after_block(after_varint(bytes)), 4))
}

spec fn starts_with_widths(bytes: [u8], widths: Map<Char, u32>) -> Bool {
  has_varint(bytes)
    and leb128.first(bytes) == widths.size
    and starts_with_letters(after_varint(bytes), widths)
}

spec fn starts_with_letters(bytes: [u8], widths: Map<Char, u32>) -> Bool {
  8 * widths.size <= bytes.size and every at, entry in widths.entry_list() {
    bytes.be32(8 * at) == u32(entry.key)
      and not entry.key.is_space()
      and bytes.be32(8 * at + 4) == entry.value
  }
}

spec fn after_widths(bytes: [u8]) -> [u8] {
  after_bytes(after_varint(bytes), 8 * Int(leb128.first(bytes)))
}

spec fn after_bytes(bytes: [u8], count: Int) -> [u8] {
  if 0 <= count <= bytes.size { bytes[count..] } else { [] }
}

// A table can't be read in two ways.
pub proof fn table_is_unambiguous(font_table: [u8], one: Fonts, other: Fonts) {
  require holds_fonts(font_table, one) and holds_fonts(font_table, other)

  claim identical(one, other)

  maps_go_by_entries()
  prove every at, entry in one.entry_list() {
    identical(entry.value, other.entry_list()[at].value)
  } by {
    font_is_unambiguous(
      after_fonts(font_table, at),
      entry.key,
      entry.value,
      other.entry_list()[at].value,
    )
  }
}

proof fn font_is_unambiguous(bytes: [u8], number: Int, one: Font, other: Font) {
  require starts_with_font(bytes, number, one) and starts_with_font(bytes, number, other)

  claim identical(one, other)

  maps_go_by_entries()
  prove one.widths.entry_list() == other.widths.entry_list()
}
