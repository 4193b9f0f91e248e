fn file_with(pages_per_sheet: u16, numbers: [Size], pages: List<List<u8>>) -> List<u8> {
  saved = numbers.map(number => Sheet { number, pages })
  format.encode_replacements(Replacements {
    font_table: [],
    pages_per_sheet,
    page_count: 5,
    sheets: saved,
  })
}

test "a file of replacements has to hold whole sheets of the book, in order" {
  expect read(file_with(2, [1, 3], [[], []])).map(sheet => sheet.first_page) == [1, 5]
  expect read(file_with(0, [], [])) fails Invalid { reason: "its sheets hold no pages" }
  expect read(file_with(2, [1], [[]])) fails Invalid {
    reason: "sheet 1 has the wrong number of pages",
  }

  expect read(file_with(2, [2, 2], [[], []])) fails Invalid {
    reason: "sheet 2 is out of order, or isn't in the book",
  }

  expect read(file_with(2, [4], [[], []])) fails Invalid {
    reason: "sheet 4 is out of order, or isn't in the book",
  }

  expect read(file_with(2, [2], [[], [0]])) fails Invalid {
    reason: "page 4, byte 0: there's no such command",
  }
}

test "a file of replacements that's cut short is refused" {
  expect read(file_with(1, [1], [[]])[..12]) fails Invalid {
    reason: "its checksum is wrong, so it's damaged or cut short",
  }
}
