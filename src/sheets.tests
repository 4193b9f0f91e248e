import ./fonts as font_table
import ./page { resolve }
import ./typesetter { down, font, put, restore, right, save, select, set, usual_fonts }

fn page_in(table: [u8], commands: [u8]) -> Page { resolve(font_table.read_table(table), commands) }

fn differs_from_ab(table: [u8], commands: [u8]) -> Bool {
  ab = page_in(usual_fonts(), concat([select(0), down(12), "ab"]))
  plan([ab], [page_in(table, commands)], 1).changed_pages == [0]
}

test "the same marks are the same page, however they were placed" {
  expect not differs_from_ab(font(77, "Roman", 10), concat([select(77), down(12), "ab"]))
  commands = each(
    concat([select(1), down(20), down(-8), select(0), set('a'), put('b'), right(99)]),
    concat([select(0), down(12), save, right(5), "b", restore, "a"]),
    concat([select(0), down(12), put('a'), "ab"]),
  )

  expect not differs_from_ab(usual_fonts(), commands)
}

test "the smallest difference in a mark changes the page" {
  expect differs_from_ab(font(0, "Romana", 10), concat([select(0), down(12), "ab"]))
  expect differs_from_ab(font(0, "Roman", 11), concat([select(0), down(12), "ab"]))
  commands = each(
    concat([select(0), down(13), "ab"]),
    concat([select(0), down(12), "a", right(1), "b"]),
    concat([select(0), down(12), "aB"]),
    concat([select(0), down(12), "a"]),
    concat([select(0), down(12), "ab."]),
  )

  expect differs_from_ab(usual_fonts(), commands)
}

// Makes a page for each letter, which is blank for a space.
fn pages(letters: Str) -> List<Page> {
  letters.char_list().map(letter => {
    page_in(usual_fonts(), if letter == ' ' { [] } else { select(0) + set(letter) })
  })
}

fn planned(before: Str, after: Str) -> Text {
  found = plan(pages(before), pages(after), 2)
  "changed {found.changed_pages} remake {found.remake} drop {found.drop}"
}

test planned {
  "", ""             => "changed [] remake [] drop []"
  "abcdef", "abcdef" => "changed [] remake [] drop []"
  "abcdef", "aXcdYZ" => "changed [1, 4, 5] remake [0, 2] drop []"
  "abc", "abcde"     => "changed [3, 4] remake [1, 2] drop []"
  "abcde", "abc"     => "changed [3, 4] remake [1] drop [2]"
  "abc", "abc "      => "changed [] remake [] drop []"
  "ab", "ab "        => "changed [] remake [1] drop []"
  "ab ", "ab"        => "changed [] remake [] drop [1]"
  "abc", ""          => "changed [0, 1, 2] remake [] drop [0, 1]"
}
