import ./typesetter { font_with }

// There are few of each, so that two tables often share a font and a letter.
type Few = Int where 0 <= it <= 2
data Listing { name: Few, is_large: Bool, widths: (Few?, Few?) }
type Listings = List<Listing> where it.size <= 8

const names: List<Text> = ["Roman", "Roman 1", "italic"]

fn table_of(listings: [Listing]) -> Fonts {
  var bytes = List<u8>()
  for number, listing in listings {
    var widths = List<(Char, u32)>()
    if listing.widths.0 is some(width) { widths.push(('A', u32(width))) }
    if listing.widths.1 is some(width) { widths.push(('B', u32(width))) }
    size: u32 = if listing.is_large { 10 } else { 9 }
    bytes += font_with(u64(number), names[listing.name], size, widths)
  }

  fonts.read_table(bytes)
}

fn widths_in(table: Fonts, face: Face, letter: Char) -> Set<u32> {
  Set.of(
    table.values()
      .filter(font => font.face == Frozen.of(face))
      .filter_map(font => font.widths.get(letter))
  )
}

test "each font whose widths differ is found once, in order" (before: Listings, after: Listings) {
  (old_table, new_table) = (table_of(before), table_of(after))
  faces = names.flat_map(name => [9, 10].map(size => Face { name, size: u32(size) }))
  expect find(old_table, new_table) == faces.filter(face => "AB".char_list().any(letter => {
    (was, now) = (widths_in(old_table, face, letter), widths_in(new_table, face, letter))
    not was.is_empty() and not now.is_empty() and was != now
  }))

  expect find(old_table, table_of(before.reversed())).is_empty()
}
