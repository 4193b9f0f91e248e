// Finds paired lines that may only look alike by chance, as when a phrase that's used twice fills a
// line at one place in the old edition, and at the other in the new.
import ./flow
import ./pairing { BookLine, Pairing }
import ./wording

// Compares the changed pages by their words alone. A pair is in doubt if one of its lines then has
// no changed word, but shares words with a line that isn't its partner. Returns the new edition's
// index for each such pair.
pub fn find(paired: Pairing) -> Set<Int> {
  loose = paired.without(loose_lines(paired))
  var doubted = Set<Int>()
  for passage in flow.follow(loose).passages {
    comparison = wording.compare(loose, passage)
    old_edited = Set.of(comparison.edits.flat_map(change => change.removed.map(word => word.line)))
    new_edited = Set.of(comparison.edits.flat_map(change => change.added.map(word => word.line)))
    for word in comparison.kept {
      if paired.before[word.old_line].partner == word.new_line { continue }
      if paired.before[word.old_line].partner is some(partner)
          and not old_edited.has(word.old_line) {
        doubted.add(partner)
      }

      if paired.after[word.new_line].partner is not none and not new_edited.has(word.new_line) {
        doubted.add(word.new_line)
      }
    }
  }

  doubted
}

// Heads, page numbers and the lines of unchanged pages are paired by where they are, which is sure.
fn loose_lines(paired: Pairing) -> Set<Int> {
  var indexes = Set<Int>()
  for index, now in paired.after {
    was = paired.before[now.partner else continue]
    if paired.changed_pages.has(now.place.page)
        and not (was.role is :margin and now.role is :margin) {
      indexes.add(index)
    }
  }

  indexes
}
