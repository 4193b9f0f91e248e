// Finds paired lines that may only look alike by chance, as when a phrase that's used twice fills a
// line at one place in the old edition, and at the other in the new. A whole page may, if it's a
// notice that lands where another was.
import ./flow
import ./pairing { BookLine, Pairing }
import ./wording { PlacedWord }

// Compares the changed pages, and any `passable` ones, by their words alone. A pair is in doubt if
// one of its lines then has no changed word, but shares words with a line that isn't its partner.
// So is a repeated line that went with text that was cut, and came with text that was added.
// Returns the new edition's index for each such pair.
pub fn find(paired: Pairing, passable: Set<Int>) -> Set<Int> {
  loose = paired.without(loose_lines(paired, paired.changed_pages.union(passable)))
  repeated = paired.repeated_shapes(_ => true)
  var doubted = Set<Int>(), cut = Set<Int>(), added = Set<Int>()
  for passage in flow.follow(loose).passages {
    comparison = wording.compare(loose, passage)
    old_edited = Set.of(comparison.edits.flat_map(change => change.removed.map(word => word.line)))
    new_edited = Set.of(comparison.edits.flat_map(change => change.added.map(word => word.line)))
    for word in comparison.kept {
      if paired.before[word.old_line].partner == word.new_line { continue }
      if paired.before[word.old_line].partner is some(partner)
          and not old_edited.has(word.old_line) {
        doubted.add(partner)
      }

      if paired.after[word.new_line].partner is not none and not new_edited.has(word.new_line) {
        doubted.add(word.new_line)
      }
    }

    for change in comparison.edits {
      cut.extend(swept_along(paired.before, change.removed, repeated))
      added.extend(swept_along(paired.after, change.added, repeated))
    }
  }

  for index in added {
    if paired.after[index].partner is some(partner) and cut.has(partner) { doubted.add(index) }
  }

  doubted
}

// Heads, page numbers and the lines of other pages are paired by where they are, which is sure.
fn loose_lines(paired: Pairing, pages: Set<Int>) -> Set<Int> {
  var indexes = Set<Int>()
  for index, now in paired.after {
    was = paired.before[now.partner else continue]
    if pages.has(now.place.page) and not (was.role.may_be_head() and now.role.may_be_head()) {
      indexes.add(index)
    }
  }

  indexes
}

// Returns the paired lines among these words, unless the words may have been moved. They haven't if
// some of their lines are in only one edition, and the rest are lines that the book repeats.
fn swept_along(lines: [BookLine], words: [PlacedWord], repeated: Set<Int>) -> List<Int> {
  indexes = Set.of(words.map(word => word.line)).keys()
  with_partners = indexes.filter(index => lines[index].partner is not none)
  if with_partners.size == indexes.size { return [] }
  if with_partners.all(index => repeated.has(lines[index].shape_id)) { with_partners } else { [] }
}
