// Tells an edit as a reader is told it: as phrases that were replaced, removed or added, each of
// which is on one page.
import ./lines { Word }
import ./pairing { BookLine, Pairing, Place }
import ./wording { Edit, PlacedWord }

// Consecutive words on one page. They start at `place`, and reach over `line_count` lines. It
// `is_recurring_head` if all of those lines are.
pub data Phrase { place: Place, line_count: Int, words: List<Word>, is_recurring_head: Bool }

pub type WordChange = replaced(Phrase, Phrase) | removed(Phrase) | added(Phrase)

// The pages can't always tell a head from text. So any change is a correction unless all of its
// lines are heads or page numbers that recur.
pub fn WordChange.is_correction(self) -> Bool {
  match self {
    :replaced(was, now) => not (was.is_recurring_head and now.is_recurring_head)
    :removed(phrase) | :added(phrase) => not phrase.is_recurring_head
  }
}

// Returns its old page and its new one. Words that were only removed or added have one for both.
pub fn WordChange.pages(self) -> (Int, Int) {
  match self {
    :replaced(was, now) => (was.place.page, now.place.page)
    :removed(phrase) | :added(phrase) => (phrase.place.page, phrase.place.page)
  }
}

pub fn word_changes(paired: Pairing, change: Edit) -> List<WordChange> {
  removed = phrases_of(paired.before, change.removed)
  added = phrases_of(paired.after, change.added)
  has_head_or_number = change.removed.any(word => paired.before[word.line].role.is_likely_head())
    or change.added.any(word => paired.after[word.line].role.is_likely_head())
  if removed is [was] and added is [now] and not has_head_or_number { return [:replaced(was, now)] }

  // An edit that covers several pages is told a page at a time. So is one to a head or a page
  // number, which belongs to its page.
  var found = List<WordChange>(), next = 0
  for was in removed {
    while added.get(next) is some(now) and now.place.page < was.place.page {
      found.push(:added(now))
      next += 1
    }

    if added.get(next) is some(now) and now.place.page == was.place.page {
      found.push(:replaced(was, now))
      next += 1
    } else {
      found.push(:removed(was))
    }
  }

  found + added[next..].map(now => WordChange.added(now))
}

fn phrases_of(lines: [BookLine], words: [PlacedWord]) -> List<Phrase> {
  var found = List<Phrase>()
  for placed in words {
    BookLine { place, role, .. } = lines[placed.line]
    is_recurring_head = role.is_recurring_head()
    if edit found.last() is some(phrase)
        and phrase.place.page == place.page
        and place.line <= phrase.place.line + phrase.line_count {
      phrase.line_count = place.line - phrase.place.line + 1
      phrase.words.push(placed.word)
      if not is_recurring_head { phrase.is_recurring_head = false }
    } else {
      found.push(Phrase { place, line_count: 1, words: [placed.word], is_recurring_head })
    }
  }

  found
}
