// Compares a passage word by word, whatever its line breaks and spacing.
import diff
import ./flow { Passage }
import ./lines { Word }
import ./pairing { BookLine, Pairing }

// `line` is an index into its edition's lines.
pub data PlacedWord { word: Word, line: Int }

// Neighboring words that went, and those that came in their place. One list may be empty.
pub data Edit { removed: List<PlacedWord> = [], added: List<PlacedWord> = [] }

// A word that didn't change, by the index of its line in each edition.
pub data KeptWord { old_line: Int, new_line: Int }

pub data Comparison { edits: List<Edit> = [], kept: List<KeptWord> = [] }

pub fn compare(pairing: Pairing, passage: Passage) -> Comparison {
  before = words_in(pairing.before, passage.before)
  after = words_in(pairing.after, passage.after)
  var comparison = Comparison {}, pending = Edit {}
  for change in diff.items(before.map(each => each.word), after.map(each => each.word)) {
    match change {
      :removed(at) => pending.removed.push(before[at])
      :added(at) => pending.added.push(after[at])
      :same(old_at, new_at) => {
        comparison.add_edit(replace(edit pending, Edit {}))
        comparison.kept.push(KeptWord {
          old_line: before[old_at].line,
          new_line: after[new_at].line,
        })
      }
    }
  }

  comparison.add_edit(pending)
  comparison
}

fn Comparison.add_edit(edit self, take change: Edit) {
  if not (change.removed.is_empty() and change.added.is_empty()) { @edits.push(change) }
}

fn words_in(lines: [BookLine], indexes: [Int]) -> List<PlacedWord> {
  indexes.flat_map(line => lines[line].line.words().map(word => PlacedWord { word, line }))
}
