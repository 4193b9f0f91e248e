import ./sheets
import ./typesetter { resolved }

fn changes_between(old_text: Str, new_text: Str) -> Changes {
  (before, after) = (resolved(old_text), resolved(new_text))
  find(before, after, sheets.plan(before, after, 1).changed_pages)
}

fn at(page: Int, line: Int) -> Place { Place { page, line } }

fn moved(from: Place, to: Place, line_count: Int, down: Int) -> Move {
  Move { from, to, line_count, right: 0, down, is_in_order: true }
}

test "lines that move together are one move" {
  changes = changes_between("a;b;c|d;e", "x y;z;a|b;c;d;e")
  expect changes.words is [:added(phrase)]
    and (phrase.place, phrase.line_count, phrase.words.size) == (at(0, 0), 2, 3)
  expect changes.moves == [
    moved(at(0, 0), at(0, 2), 1, 24),
    moved(at(0, 1), at(1, 0), 2, -12),
    moved(at(1, 0), at(1, 2), 2, 24),
  ]
}

test "a short line between two changed ones has slid, and hasn't reflowed" {
  changes = changes_between("a;b;c", ";A;b;C")
  expect changes.moves == [moved(at(0, 1), at(0, 1), 1, 12)] and changes.reflowed.is_empty()
}

test "words that reflow onto another page are counted" {
  expect changes_between("a b c;1|head;d", "a;1|head;b c d")
    == Changes { reflowed: [at(0, 0), at(1, 1)], carried: Map.of_pairs([((0, 1), 2)]) }
}

test "words that are added on two pages are a phrase on each" {
  expect changes_between("a|b", "a x|y b").words is [:added(one), :added(other)]
    and (one.place, other.place) == (at(0, 0), at(1, 0))
}

test "an edit that covers several pages is told a page at a time" {
  expect changes_between("|a|b|", "w|x||y").words
      is [:added(_), :replaced(was, now), :removed(_), :added(_)]
    and (was.place, now.place) == (at(1, 0), at(1, 0))
}
