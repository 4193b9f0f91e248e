// A book whose pages have all been resolved into marks.
must only panic explicitly

import ./fonts
import ./format { Book }
import ./page { Page }

pub type Edition { pub readonly book: Book, pub readonly pages: List<Page> }
  claim @pages.size == @book.pages.size

// Says what's wrong with a file, in words for the user.
pub data Invalid { reason: Text }

pub fn read(file: [u8]) -> Edition fails Invalid {
  claim if succeeds { format.is_sealed(file) }

  book = format.decode_book(file) catch damage { fail Invalid { reason: damage.message } }
  table = fonts.read_table(book.font_table) catch problem {
    fail Invalid { reason: problem.message }
  }

  var pages = List<Page>()
  for index, commands in book.pages { pages.push(resolve_page(table, index + 1, commands)) }

  Edition { book, pages }
}

fn resolve_page(table: fonts.Fonts, number: Int, commands: [u8]) -> Page fails Invalid {
  page.resolve(table, commands) catch bad {
    fail Invalid { reason: "page {number}, byte {bad.offset}: {bad.problem.message}" }
  }
}
