// A book whose pages have all been resolved into marks.
must only panic explicitly

import ./fonts { Fonts }
import ./format { Book }
import ./page { Page }

pub type Edition {
  pub readonly book: Book,
  pub readonly fonts: Fonts,
  pub readonly pages: List<Page>,
}
  claim fonts.holds_fonts(@book.font_table, @fonts) and print_as(@fonts, @book.pages, @pages)

// Each resolved page is what the commands of that same page print.
pub spec fn print_as(table: Fonts, pages: [List<u8>], resolved: [Page]) -> Bool {
  resolved.size == pages.size
    and every index, commands in pages { page.ink_of(table, commands) == resolved[index] }
}

pub spec fn are_sound(table: Fonts, pages: [List<u8>]) -> Bool {
  every commands in pages { page.ink_of(table, commands) is not none }
}

// Says what's wrong with a file, in words for the user.
pub data Invalid { reason: Text }

pub fn read(file: [u8]) -> Edition fails Invalid {
  claim if succeeds { format.is_sealed(file) }
  claim if succeeds { format.holds_book(file, result.book) }
  claim if format.decode_book(file) returns held
      and fonts.read_table(held.font_table) returns held_fonts {
    succeeds == are_sound(held_fonts, held.pages)
  }

  book = format.decode_book(file) catch damage { fail Invalid { reason: damage.message } }
  table = read_fonts(book.font_table)
  pages = resolve_pages(table, book.pages, 1)
  Edition { book, fonts: table, pages }
}

// A book that keeps every rule of FORMAT.md is never refused.
pub proof fn sound_book_is_read(file: [u8], book: Book, table: Fonts) {
  require format.holds_book(file, book) and fonts.holds_fonts(book.font_table, table)
  require are_sound(table, book.pages)

  claim read(file).book == book

  fonts.table_is_unambiguous(book.font_table, table, fonts.read_table(book.font_table))
}

pub fn read_fonts(font_table: [u8]) -> Fonts fails Invalid {
  fonts.read_table(font_table) catch problem { fail Invalid { reason: problem.message } }
}

// `first_number` is the first page's number in its book.
pub fn resolve_pages(table: Fonts, pages: [List<u8>], first_number: Size) -> List<Page>
    fails Invalid {
  claim succeeds == are_sound(table, pages)
  claim if succeeds { print_as(table, pages, result) }

  var resolved = List<Page>()
  for index, commands in pages {
    glyphs = page.resolve(table, commands) catch bad {
      fail Invalid {
        reason: "page {first_number + index}, byte {bad.offset}: {bad.problem.message}",
      }
    }

    resolved.push(glyphs)
  }

  resolved
}
