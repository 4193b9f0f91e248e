// Font 7 is "R" at size 10, and has an 'a' that's 5 wide.
const roman: List<u8> = [7, 1, 'R', 0, 0, 0, 10, 1, 0, 0, 0, 'a', 0, 0, 0, 5]

fn roman_with(at: Int, byte: u8) -> List<u8> {
  var bytes = roman
  bytes[at] = byte
  bytes
}

test "a font table, worked by hand" {
  fonts = read_table(roman + roman_with(0, 8))
  font = Font { face: Frozen.of(Face { name: "R", size: 10 }), widths: Map.of_pairs([('a', 5)]) }
  expect fonts == Map.of_pairs([(7, font), (8, font)])
}

test "each fault in a font table is named" {
  expect read_table(roman[..each(1..roman.size)]) fails :cut_short
  expect read_table(roman + roman) fails :repeated_number
  expect read_table(roman_with(2, 0xff)) fails :bad_name
  expect read_table(roman_with(6, 0)) fails :zero_size
  expect read_table(roman_with(11, ' ')) fails :bad_letter
  expect read_table(roman_with(10, 0xd8)) fails :bad_letter
  expect read_table(concat([roman_with(7, 2), roman[8..]])) fails :repeated_letter
}
