// Works out why pages look different: which words changed, and which text only moved.
import ./accounts { Account }
import ./flow { LinePair }
import ./page { Page }
import ./pairing { BookLine, Pairing, Place }
import ./phrases { WordChange }
import ./run_ons
import ./ties { Ties }

// Consecutive lines that look as they did, and moved together.
pub data Move { from: Place, to: Place, line_count: Int, right: Int, down: Int, is_in_order: Bool }

pub data Changes {
  words: List<WordChange> = [],
  moves: List<Move> = [],
  reflowed: List<Place> = [],             // new lines that hold old words, broken or spaced anew
  carried: Map<(Int, Int), Int> = Map(),  // how many words reflowed from one page to another
  ties: Ties = Ties {},
}

pub fn find(before: [Page], after: [Page], changed_pages: [Int]) -> Changes {
  paired = pairing.pair_lines(before, after, changed_pages)
  account = accounts.choose(paired)
  var found = Changes {
    words: account.edits.flat_map(change => phrases.word_changes(paired, change)),
  }

  for change in found.words {
    (from, to) = change.pages()
    found.ties.add(from, to, is_head_or_number: not change.is_correction())
  }

  for (first, last) in run_ons.find(paired, account.edits) { found.ties.add_span(first, last) }
  pairs = account.pairs + found.add_reflow(paired, account)
  for pair in pairs.sorted_by(pair => pair.new_index) { found.add_move(paired, pair) }
  found
}

// Records where the unchanged words went. Returns the lines that turn out to have moved
// whole, which were too short to be paired by their looks alone.
fn Changes.add_reflow(edit self, paired: Pairing, account: Account) -> List<LinePair> {
  edited = Set.of(account.edits.flat_map(change => change.added.map(word => word.line)))
  var whole_lines = List<LinePair>()
  for kept in account.kept.chunks_by(word => word.new_line) {
    (old_index, new_index) = (kept[0].old_line, kept[0].new_line)
    line = paired.after[new_index]
    if not edited.has(new_index) {
      if kept.all(word => word.old_line == old_index)
          and paired.before[old_index].shape_id == line.shape_id {
        whole_lines.push(LinePair { old_index, new_index })
        continue
      }

      @reflowed.push(line.place)
      @tie_in_order(paired.before[old_index], line)
    }

    for word in kept {
      was = paired.before[word.old_line]
      if was.place.page != line.place.page {
        @carried.increment((was.place.page, line.place.page))
        @tie_in_order(was, line)
      }
    }
  }

  whole_lines
}

fn Changes.add_move(edit self, paired: Pairing, pair: LinePair) {
  was = paired.before[pair.old_index]
  now = paired.after[pair.new_index]
  if pair.is_in_order and was.spot() == now.spot() { return }
  if pair.is_in_order {
    @tie_in_order(was, now)
  } else {
    @ties.add_jump(was.place.page, now.place.page)
  }

  move = Move {
    from: was.place,
    to: now.place,
    line_count: 1,
    right: now.line.left() - was.line.left(),
    down: now.line.baseline - was.line.baseline,
    is_in_order: pair.is_in_order,
  }

  if edit @moves.last() is some(last) and last.next_line() == move {
    last.line_count += 1
  } else {
    @moves.push(move)
  }
}

fn Changes.tie_in_order(edit self, was: BookLine, now: BookLine) {
  @ties.add(was.place.page, now.place.page, was.role.is_likely_head() and now.role.is_likely_head())
}

// How the line below these would have moved, if it had moved with them.
fn Move.next_line(self) -> Move {
  Move {
    ..self,
    from: Place { page: @from.page, line: @from.line + @line_count },
    to: Place { page: @to.page, line: @to.line + @line_count },
    line_count: 1,
  }
}
