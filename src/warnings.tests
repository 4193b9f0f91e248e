// Runs `compare` on editions whose fonts may have been redrawn.
import server/scenarios { CommandResult, run_command }
import ./format
import ./main { nothing_to_do, saved_replacements, with_files }
import ./typesetter { book_of, font_with, page_of, select }

fn warning(font: Str) -> Text {
  "Warning: {font} has other widths in the new edition, so it may have been redrawn.\n"
}

// Both editions have a page that says "AB", in the font with the given number.
fn expect_warnings(before: [u8], after: [u8], new_number: u64, warnings: Str) {
  files = [
    ("old", book_of(before, [concat([select(0), "AB"])])),
    ("new", book_of(after, [concat([select(new_number), "AB"])])),
  ]
  with_files(files, () => {
    expect run_command("compare old new") == CommandResult { stdout: "{nothing_to_do}{warnings}" }
    expect run_command("compare old old") == CommandResult { stdout: nothing_to_do }
  })
}

fn roman(number: u64, widths: [(Char, u32)]) -> List<u8> { font_with(number, "Roman", 10, widths) }

test "a font with other widths gets a warning, though no page looks different" with scenarios {
  expect_warnings(
    roman(0, [('A', 5), ('B', 5)]),
    roman(0, [('A', 5), ('B', 7)]),
    0,
    warning("Roman 10"),
  )
}

test "other font numbers, and letters or fonts that only one edition lists, get no warning"
    with scenarios {
  expect_warnings(
    roman(0, [('A', 5), ('B', 5), ('C', 5)])
      + roman(1, [('A', 6)])
      + font_with(2, "Bold", 10, [('A', 6)]),
    roman(0, [('A', 6)])
      + roman(1, [('B', 5), ('A', 5), ('D', 9)])
      + font_with(2, "Bold", 12, [('A', 7)]),
    1,
    "",
  )
}

test "a width that only a font's second listing has gets a warning" with scenarios {
  once = roman(0, [('A', 5), ('B', 5)])
  twice = once + roman(1, [('A', 6)])
  (before, after) = each((twice, once), (once, twice))
  expect_warnings(before, after, 0, warning("Roman 10"))
}

test "warnings are in order of code point, and don't print control characters" with scenarios {
  names = ["𝐑", "ﬁ", "é", "b", "Z", "A 1", "A\n\u{1b}", "A"]
  tables = [5, 6].map(width => {
    roman(0, [('A', 5), ('B', 5)])
      + List
        .filled_by(names.size, at => font_with(u64(at + 1), names[at], 1000, [('A', u32(width))]))
        .join([])
  })

  printed = ["A", "A\u{fffd}\u{fffd}", "A 1", "Z", "b", "é", "ﬁ", "𝐑"]
  expect_warnings(tables[0], tables[1], 0, printed.map(name => warning("{name} 1000")).join(""))
}

test "warnings come last, one for each font, and change no sheet" with scenarios {
  old_fonts = roman(0, [('A', 5), ('B', 5), ('C', 5)])
    + font_with(1, "Roman", 9, [('A', 4)])
    + font_with(2, "Italic", 10, [('A', 5)])
    + font_with(3, "Bold", 10, [('A', 6)])
  new_fonts = roman(0, [('A', 5), ('B', 6), ('C', 6)])
    + font_with(1, "Bold", 10, [('A', 6)])
    + font_with(2, "Roman", 9, [('A', 5)])
    + font_with(3, "Italic", 10, [('A', 4)])
  files = [
    ("old", book_of(old_fonts, [page_of(["AB"]), page_of(["A"])])),
    ("new", book_of(new_fonts, [page_of(["AB"]), page_of(["B"])])),
  ]

  with_files(files, () => {
    expect run_command("compare old new -p 1 -o out") == CommandResult {
      stdout: """
        Page 2: words changed
          line 1: "A" became "B"

        1 page looks different: 2.
        Remake 1 of 2 sheets:
          sheet 2, page 2
        Warning: Italic 10 has other widths in the new edition, so it may have been redrawn.
        Warning: Roman 9 has other widths in the new edition, so it may have been redrawn.
        Warning: Roman 10 has other widths in the new edition, so it may have been redrawn.

        """,
    }

    expect saved_replacements().sheets == [format.Sheet { number: 2, pages: [page_of(["B"])] }]
  })
}
