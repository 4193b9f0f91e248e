// Finds where the text that didn't change went.
import ./accounts { Account }
import ./flow { LinePair }
import ./pairing { Pairing, Place }
import ./wording { KeptWord }

pub data Movement {
  lines: List<LinePair> = [],     // those that moved whole or are out of order, in their new order
  reflowed: List<KeptWord> = [],  // the first word of each line of old words that's set anew
  carried: List<KeptWord> = [],   // the words that reflowed onto another page
}

// Consecutive lines that look as they did, and moved together.
pub data Move { from: Place, to: Place, line_count: Int, right: Int, down: Int, is_in_order: Bool }

pub fn find(paired: Pairing, account: Account) -> Movement {
  edited = Set.of(account.edits.flat_map(change => change.added.map(word => word.line)))
  var found = Movement { lines: account.pairs }
  for words in account.kept.chunks_by(word => word.new_line) {
    (old_index, new_index) = (words[0].old_line, words[0].new_line)
    if not edited.has(new_index) {
      if is_whole_line(paired, words) {
        found.lines.push(LinePair { old_index, new_index })
        continue
      }

      found.reflowed.push(words[0])
    }

    for word in words {
      (from, to) = pages_of(paired, word)
      if from != to { found.carried.push(word) }
    }
  }

  found.lines.retain(pair => not has_stayed(paired, pair))
  found.lines.sort_by(pair => pair.new_index)
  found
}

// A line may turn out to have moved whole, though it was too short to be paired by its looks alone.
fn is_whole_line(paired: Pairing, words: [KeptWord]) -> Bool {
  KeptWord { old_line, new_line } = words[0]
  words.all(word => word.old_line == old_line)
    and paired.before[old_line].shape_id == paired.after[new_line].shape_id
}

fn has_stayed(paired: Pairing, pair: LinePair) -> Bool {
  pair.is_in_order and paired.before[pair.old_index].spot() == paired.after[pair.new_index].spot()
}

fn pages_of(paired: Pairing, word: KeptWord) -> (Int, Int) {
  (paired.before[word.old_line].place.page, paired.after[word.new_line].place.page)
}

pub fn Movement.reflowed_places(self, paired: Pairing) -> List<Place> {
  @reflowed.map(word => paired.after[word.new_line].place)
}

// Counts the words that went from each page to each other one.
pub fn Movement.carried_counts(self, paired: Pairing) -> Map<(Int, Int), Int> {
  var counts = Map<(Int, Int), Int>()
  for word in @carried { counts.increment(pages_of(paired, word)) }
  counts
}

pub fn Movement.moves(self, paired: Pairing) -> List<Move> {
  var moves = List<Move>()
  for pair in @lines {
    was = paired.before[pair.old_index]
    now = paired.after[pair.new_index]
    move = Move {
      from: was.place,
      to: now.place,
      line_count: 1,
      right: now.line.left() - was.line.left(),
      down: now.line.baseline - was.line.baseline,
      is_in_order: pair.is_in_order,
    }

    if edit moves.last() is some(last) and last.next_line() == move {
      last.line_count += 1
    } else {
      moves.push(move)
    }
  }

  moves
}

// How the line below these would have moved, if it had moved with them.
fn Move.next_line(self) -> Move {
  Move {
    ..self,
    from: Place { page: @from.page, line: @from.line + @line_count },
    to: Place { page: @to.page, line: @to.line + @line_count },
    line_count: 1,
  }
}
