// Text may have flowed through a page that looks the same, if the book repeats that page. It may be
// a notice that lands where another was. But the report says nothing of such a page, so any words
// that are then said to have changed on it go unreported.
import ./pairing { BookLine, Pairing }
import ./phrases { Phrase, WordChange }
import ./wording { Edit }

// Returns the pages whose text is all in the book elsewhere too.
pub fn find(paired: Pairing) -> Set<Int> {
  repeated = paired.repeated_shapes(_ => true)
  var pages = Set<Int>()
  for page in paired.after.chunks_by(line => line.place.page) {
    if page.all(line => line.role.may_be_head() or repeated.has(line.shape_id)) {
      pages.add(page[0].place.page)
    }
  }

  pages
}

// What the report would leave out, if it told some edits.
pub type Unreported =
  | nothing
  | harmless    // each edit is told somewhere, and at most whole pages of it aren't
  | correction  // all of an edit, or a change to part of a page

pub fn unreported(paired: Pairing, edits: [Edit]) -> Unreported {
  var found = Unreported.nothing
  for change in edits {
    if is_on_changed_pages(paired, change) { continue }
    if hides_a_correction(paired, change) { return :correction }
    found = :harmless
  }

  found
}

fn is_on_changed_pages(paired: Pairing, change: Edit) -> Bool {
  change.removed.all(word => paired.changed_pages.has(paired.before[word.line].place.page))
    and change.added.all(word => paired.changed_pages.has(paired.after[word.line].place.page))
}

fn hides_a_correction(paired: Pairing, change: Edit) -> Bool {
  parts = phrases.word_changes(paired, change)
  parts.all(part => not is_told(paired, part))
    or parts.any(part => not is_told(paired, part) and not is_whole_page(paired, part))
}

// Words that change pages are told on either one that looks different.
fn is_told(paired: Pairing, part: WordChange) -> Bool {
  (from, to) = part.pages()
  paired.changed_pages.has(from) or paired.changed_pages.has(to)
}

fn is_whole_page(paired: Pairing, part: WordChange) -> Bool {
  match part {
    :replaced(_, _) => false
    :removed(was) => fills_its_page(was, paired.before)
    :added(now) => fills_its_page(now, paired.after)
  }
}

fn fills_its_page(phrase: Phrase, lines: [BookLine]) -> Bool {
  start = lines.partition_point(line => line.place.page < phrase.place.page)
  end = lines.partition_point(line => line.place.page <= phrase.place.page)
  text = lines[start..end].filter(line => not line.role.may_be_head())
  phrase.words.size >= text.sum(line => line.line.words().size)
}
