// Gathers the sheets that a plan remakes, and reads them back. A page depends on nothing but the
// font table, so the typesetter's own bytes are passed on as they are.
must only panic explicitly

import ./edition { Edition, Invalid }
import ./format { Book, Replacements, Sheet }
import ./page { Page }
import ./sheets { PagesPerSheet, Plan }

// `sheet` is the one at this index in the book. It has all of its pages, in order, and blank ones
// past the end of the book.
pub spec fn is_in_full(sheet: Sheet, book: Book, index: Int, pages_per_sheet: Int) -> Bool {
  sheet.number == index + 1
    and sheet.pages.size == pages_per_sheet
    and every slot in 0..pages_per_sheet {
      sheet.pages[slot] == (book.pages.get(index * pages_per_sheet + slot) else [])
    }
}

pub fn gather(book: Book, plan: Plan) -> Replacements {
  require every index in plan.remake {
    0 <= index < book.pages.size and index * plan.pages_per_sheet < book.pages.size
  }

  claim result.font_table == book.font_table and result.page_count == book.pages.size
  claim result.pages_per_sheet == plan.pages_per_sheet and result.sheets.size == plan.remake.size
  claim every at, index in plan.remake {
    is_in_full(result.sheets[at], book, index, plan.pages_per_sheet)
  }

  // No sheet is printed twice, or out of order.
  claim sheets.is_ascending(result.sheets.map(sheet => Int(sheet.number)))

  Replacements {
    font_table: book.font_table,
    pages_per_sheet: u16(plan.pages_per_sheet),
    page_count: book.pages.size,
    sheets: plan.remake.map(index => sheet_at(book, index, plan.pages_per_sheet)),
  }
}

// The author is never left with a wrong page. The sheet that should hold each page of the new
// edition is either replaced, and prints that page in its place, or was right already.
pub proof fn no_page_is_left_wrong(
  before: Edition,
  after: Edition,
  size: PagesPerSheet,
  index: Size,
) {
  require index < after.pages.size

  spec saved = gather(after.book, sheets.plan(before.pages, after.pages, size))
  spec number = index / size + 1
  claim every sheet in saved.sheets {
    if sheet.number == number {
      page.ink_of(after.fonts, sheet.pages[index % size]) == after.pages[index]
    }
  }

  claim saved.sheets.any(sheet => sheet.number == number)
    or (sheets.has_sheet(before.pages, number - 1, size)
      and sheets.looks_same(before.pages, after.pages, index))
}

fn sheet_at(book: Book, index: Int, pages_per_sheet: PagesPerSheet) -> Sheet {
  require 0 <= index < book.pages.size and index * pages_per_sheet < book.pages.size

  claim is_in_full(result, book, index, pages_per_sheet)

  first = index * pages_per_sheet
  pages = List.filled_by(pages_per_sheet, slot => {
    if first + slot < book.pages.size { copy book.pages[first + slot] } else { List<u8>() }
  })

  Sheet { number: index + 1, pages }
}

// `first_page` is the number in the book of the sheet's first page.
pub data ResolvedSheet { number: Size, first_page: Size, pages: List<Page> }

pub fn read(file: [u8]) -> List<ResolvedSheet> fails Invalid {
  saved = format.decode_replacements(file) catch damage { fail Invalid { reason: damage.message } }
  size = PagesPerSheet.of(Int(saved.pages_per_sheet))
    else fail Invalid { reason: "its sheets hold no pages" }
  table = edition.read_fonts(saved.font_table)

  var resolved = List<ResolvedSheet>(), previous = 0
  for sheet in saved.sheets {
    number = sheet.number
    if not (previous < number <= sheets.sheet_count(saved.page_count, size)) {
      fail Invalid { reason: "sheet {number} is out of order, or isn't in the book" }
    }

    if sheet.pages.size != size {
      fail Invalid { reason: "sheet {number} has the wrong number of pages" }
    }

    first_page = (number - 1) * size + 1
    resolved.push(ResolvedSheet {
      number,
      first_page,
      pages: edition.resolve_pages(table, sheet.pages, first_page),
    })

    previous = number
  }

  resolved
}
