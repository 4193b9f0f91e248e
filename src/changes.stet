// Works out why pages look different: which words changed, and which text only moved.
import ./coincidences
import ./flow { LinePair }
import ./lines { Word }
import ./page { Page }
import ./pairing { BookLine, Pairing, Place }
import ./run_ons
import ./ties { Ties }
import ./wording { Comparison, Edit, PlacedWord }

// Consecutive words on one page. They start at `place`, and reach over `line_count` lines. It
// `is_recurring_head` if all of those lines are.
pub data Phrase { place: Place, line_count: Int, words: List<Word>, is_recurring_head: Bool }

pub type WordChange = replaced(Phrase, Phrase) | removed(Phrase) | added(Phrase)

// The pages can't always tell a head from text. So any change is a correction unless all of its
// lines are heads or page numbers that recur.
pub fn WordChange.is_correction(self) -> Bool {
  match self {
    :replaced(was, now) => not (was.is_recurring_head and now.is_recurring_head)
    :removed(phrase) | :added(phrase) => not phrase.is_recurring_head
  }
}

// Returns its old page and its new one. Words that were only removed or added have one for both.
fn WordChange.pages(self) -> (Int, Int) {
  match self {
    :replaced(was, now) => (was.place.page, now.place.page)
    :removed(phrase) | :added(phrase) => (phrase.place.page, phrase.place.page)
  }
}

// Consecutive lines that look as they did, and moved together.
pub data Move { from: Place, to: Place, line_count: Int, right: Int, down: Int, is_in_order: Bool }

pub data Changes {
  words: List<WordChange> = [],
  moves: List<Move> = [],
  reflowed: List<Place> = [],             // new lines that hold old words, broken or spaced anew
  carried: Map<(Int, Int), Int> = Map(),  // how many words reflowed from one page to another
  ties: Ties = Ties {},
}

pub fn find(before: [Page], after: [Page], changed_pages: [Int]) -> Changes {
  paired = pairing.pair_lines(before, after, changed_pages)
  trusting = explain(paired)
  doubted = coincidences.find(paired)
  if doubted.is_empty() { return trusting.changes }

  // Among repeated words, a pair may be right after all. So it's only parted if less then differs.
  wary = explain(paired.without(doubted))
  if wary.extent() < trusting.extent() { wary.changes } else { trusting.changes }
}

// One account of the changes, and the edits that it's made from.
data Explanation { changes: Changes, edits: List<Edit> }

// How many words have changed, how many lines are out of order, and how many edits there are.
fn Explanation.extent(self) -> (Int, Int, Int) {
  (
    @edits.sum(change => change.removed.size + change.added.size),
    @changes.moves.sum(move => if move.is_in_order { 0 } else { move.line_count }),
    @edits.size,
  )
}

fn explain(paired: Pairing) -> Explanation {
  followed = flow.follow(paired)
  var changes = Changes {}, pairs = followed.pairs, edits = List<Edit>()
  for passage in followed.passages {
    comparison = wording.compare(paired, passage)
    for change in comparison.edits { changes.add_edit(paired, change) }
    pairs += changes.add_reflow(paired, comparison)
    edits += take comparison.edits
  }

  for (first, last) in run_ons.find(paired, edits) { changes.ties.add_span(first, last) }
  pairs.sort_by(pair => pair.new_index)
  for pair in pairs { changes.add_move(paired, pair) }
  Explanation { changes, edits }
}

fn Changes.add_edit(edit self, paired: Pairing, change: Edit) {
  found = word_changes(paired, change)
  for part in found {
    (from, to) = part.pages()
    @ties.add(from, to, is_head_or_number: not part.is_correction())
  }

  @words += found
}

fn word_changes(paired: Pairing, change: Edit) -> List<WordChange> {
  removed = phrases(paired.before, change.removed)
  added = phrases(paired.after, change.added)
  if removed is [was] and added is [now] { return [:replaced(was, now)] }

  // An edit that covers several pages is told a page at a time.
  var found = List<WordChange>(), next = 0
  for was in removed {
    while added.get(next) is some(now) and now.place.page < was.place.page {
      found.push(:added(now))
      next += 1
    }

    if added.get(next) is some(now) and now.place.page == was.place.page {
      found.push(:replaced(was, now))
      next += 1
    } else {
      found.push(:removed(was))
    }
  }

  found + added[next..].map(now => WordChange.added(now))
}

fn phrases(lines: [BookLine], words: [PlacedWord]) -> List<Phrase> {
  var found = List<Phrase>()
  for placed in words {
    BookLine { place, is_recurring_head, .. } = lines[placed.line]
    if edit found.last() is some(phrase)
        and phrase.place.page == place.page
        and place.line <= phrase.place.line + phrase.line_count {
      phrase.line_count = place.line - phrase.place.line + 1
      phrase.words.push(placed.word)
      if not is_recurring_head { phrase.is_recurring_head = false }
    } else {
      found.push(Phrase { place, line_count: 1, words: [placed.word], is_recurring_head })
    }
  }

  found
}

// Records where a passage's unchanged words went. Returns the lines that turn out to have moved
// whole, which were too short to be paired by their looks alone.
fn Changes.add_reflow(edit self, paired: Pairing, comparison: Comparison) -> List<LinePair> {
  edited = Set.of(comparison.edits.flat_map(change => change.added.map(word => word.line)))
  var whole_lines = List<LinePair>()
  for kept in comparison.kept.chunks_by(word => word.new_line) {
    (old_index, new_index) = (kept[0].old_line, kept[0].new_line)
    line = paired.after[new_index]
    if not edited.has(new_index) {
      if kept.all(word => word.old_line == old_index)
          and paired.before[old_index].shape_id == line.shape_id {
        whole_lines.push(LinePair { old_index, new_index })
        continue
      }

      @reflowed.push(line.place)
      @tie_in_order(paired.before[old_index], line)
    }

    for word in kept {
      was = paired.before[word.old_line]
      if was.place.page != line.place.page {
        @carried.increment((was.place.page, line.place.page))
        @tie_in_order(was, line)
      }
    }
  }

  whole_lines
}

fn Changes.add_move(edit self, paired: Pairing, pair: LinePair) {
  was = paired.before[pair.old_index]
  now = paired.after[pair.new_index]
  if pair.is_in_order and was.spot() == now.spot() { return }
  if pair.is_in_order {
    @tie_in_order(was, now)
  } else {
    @ties.add_jump(was.place.page, now.place.page)
  }

  move = Move {
    from: was.place,
    to: now.place,
    line_count: 1,
    right: now.line.left() - was.line.left(),
    down: now.line.baseline - was.line.baseline,
    is_in_order: pair.is_in_order,
  }

  if edit @moves.last() is some(last) and last.next_line() == move {
    last.line_count += 1
  } else {
    @moves.push(move)
  }
}

fn Changes.tie_in_order(edit self, was: BookLine, now: BookLine) {
  @ties.add(was.place.page, now.place.page, was.is_head_or_number and now.is_head_or_number)
}

// How the line below these would have moved, if it had moved with them.
fn Move.next_line(self) -> Move {
  Move {
    ..self,
    from: Place { page: @from.page, line: @from.line + @line_count },
    to: Place { page: @to.page, line: @to.line + @line_count },
    line_count: 1,
  }
}
