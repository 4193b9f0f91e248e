// A book's font table.
must only panic explicitly

import cursor

// What decides how a font looks. Its number doesn't, since each book numbers its own fonts.
pub data Face { name: Text, size: u32 }

Face is Ordered

pub data Font { face: Frozen<Face>, widths: Map<Char, u32> }

// The fonts of one book, by number.
pub type Fonts = Map<Int, Font>

pub table FontProblem | message: Str {
  cut_short           | "a font is cut short, or has a number that's too large"
  repeated_number     | "two fonts have the same number"
  bad_name            | "a font's name isn't UTF-8"
  zero_size           | "a font's size is 0"
  bad_letter          | "a font has a letter that's white space, or isn't Unicode"
  repeated_letter     | "a font has the same letter twice"
}

pub fn read_table(font_table: [u8]) -> Fonts fails FontProblem {
  var input = cursor.new(font_table), fonts = Map<Int, Font>()
  while not input.is_at_end() {
    (number, font) = read_font(edit input) catch cursor.Error(_) { fail FontProblem.cut_short }
    if fonts.has(number) { fail FontProblem.repeated_number }
    fonts[number] = font
  }

  fonts
}

fn read_font(edit input: cursor.Cursor) -> (Size, Font) {
  number = input.varint_size()
  name = copy (input.length_prefixed().utf8() else fail FontProblem.bad_name)
  size = input.be32()
  if size == 0 { fail FontProblem.zero_size }
  (number, Font { face: Frozen.of(Face { name, size }), widths: read_widths(edit input) })
}

fn read_widths(edit input: cursor.Cursor) -> Map<Char, u32> {
  count = input.varint_size()
  var widths = Map<Char, u32>()
  for _ in 0..count {
    letter = Char.of(input.be32()) else fail FontProblem.bad_letter
    if letter.is_space() { fail FontProblem.bad_letter }
    if widths.has(letter) { fail FontProblem.repeated_letter }
    widths[letter] = input.be32()
  }

  widths
}
