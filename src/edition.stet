// A book whose pages have all been resolved into marks.
must only panic explicitly

import ./fonts { Fonts }
import ./format { Book }
import ./page { Page }

pub type Edition { pub readonly book: Book, pub readonly pages: List<Page> }
  claim @pages.size == @book.pages.size

// Says what's wrong with a file, in words for the user.
pub data Invalid { reason: Text }

pub fn read(file: [u8]) -> Edition fails Invalid {
  claim if succeeds { format.is_sealed(file) }

  book = format.decode_book(file) catch damage { fail Invalid { reason: damage.message } }
  Edition { book, pages: resolve_pages(read_fonts(book.font_table), book.pages, 1) }
}

pub fn read_fonts(font_table: [u8]) -> Fonts fails Invalid {
  fonts.read_table(font_table) catch problem { fail Invalid { reason: problem.message } }
}

// `first_number` is the first page's number in its book.
pub fn resolve_pages(table: Fonts, pages: [List<u8>], first_number: Size) -> List<Page>
    fails Invalid {
  claim if succeeds { result.size == pages.size }

  var resolved = List<Page>()
  for index, commands in pages {
    glyphs = page.resolve(table, commands) catch bad {
      fail Invalid {
        reason: "page {first_number + index}, byte {bad.offset}: {bad.problem.message}",
      }
    }

    resolved.push(glyphs)
  }

  resolved
}
