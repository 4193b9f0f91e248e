// Works out why pages look different: which words changed, and which text only moved.
import ./coincidences
import ./flow { LinePair }
import ./lines { Word }
import ./page { Page }
import ./pairing { BookLine, Pairing, Place }
import ./run_ons
import ./ties { Ties }
import ./wording { Comparison, Edit, PlacedWord }

// Consecutive words on one page. They start at `place`, and reach over `line_count` lines. It
// `is_recurring_head` if all of those lines are.
pub data Phrase { place: Place, line_count: Int, words: List<Word>, is_recurring_head: Bool }

pub type WordChange = replaced(Phrase, Phrase) | removed(Phrase) | added(Phrase)

// The pages can't always tell a head from text. So any change is a correction unless all of its
// lines are heads or page numbers that recur.
pub fn WordChange.is_correction(self) -> Bool {
  match self {
    :replaced(was, now) => not (was.is_recurring_head and now.is_recurring_head)
    :removed(phrase) | :added(phrase) => not phrase.is_recurring_head
  }
}

// Returns its old page and its new one. Words that were only removed or added have one for both.
fn WordChange.pages(self) -> (Int, Int) {
  match self {
    :replaced(was, now) => (was.place.page, now.place.page)
    :removed(phrase) | :added(phrase) => (phrase.place.page, phrase.place.page)
  }
}

// Consecutive lines that look as they did, and moved together.
pub data Move { from: Place, to: Place, line_count: Int, right: Int, down: Int, is_in_order: Bool }

pub data Changes {
  words: List<WordChange> = [],
  moves: List<Move> = [],
  reflowed: List<Place> = [],             // new lines that hold old words, broken or spaced anew
  carried: Map<(Int, Int), Int> = Map(),  // how many words reflowed from one page to another
  ties: Ties = Ties {},
}

pub fn find(before: [Page], after: [Page], changed_pages: [Int]) -> Changes {
  paired = pairing.pair_lines(before, after, changed_pages)
  trusting = explain(paired)

  // Text may have flowed through a page that looks the same, if the book repeats that page.
  flowing = reconsider(paired, trusting, coincidences.repeated_pages(paired))
  if not flowing.has_unseen_words { return flowing.changes }

  // The report says nothing of such a page. So it's only taken to be part of an addition or a cut
  // if other text would seem to have changed otherwise.
  fixed = reconsider(paired, trusting, Set())
  is_needed = not flowing.hides_a_correction and flowing.word_count < fixed.word_count
  if is_needed { flowing.changes } else { fixed.changes }
}

// Among repeated words, a pair may be right after all. So it's only parted if less then differs.
fn reconsider(paired: Pairing, trusting: Explanation, passable: Set<Int>) -> Explanation {
  doubted = coincidences.find(paired, passable)
  if doubted.is_empty() { return trusting }
  wary = explain(paired.without(doubted))
  if wary.extent() < trusting.extent() { wary } else { trusting }
}

// One account of the changes, and how much it says has changed. Words on pages that look the same
// are unseen, since the report leaves those pages out.
data Explanation {
  changes: Changes = Changes {},
  word_count: Int = 0,  // a word that's out of order counts twice, as if it was removed and added
  lines_out_of_order: Int = 0,
  edit_count: Int = 0,
  has_unseen_words: Bool = false,
  hides_a_correction: Bool = false,  // what's left out isn't just whole pages of a longer edit
}

fn Explanation.extent(self) -> (Int, Int, Int) { (@word_count, @lines_out_of_order, @edit_count) }

fn explain(paired: Pairing) -> Explanation {
  followed = flow.follow(paired)
  var found = Explanation {}, pairs = followed.pairs, edits = List<Edit>()
  for passage in followed.passages {
    comparison = wording.compare(paired, passage)
    for change in comparison.edits { found.add_edit(paired, change) }
    pairs += found.changes.add_reflow(paired, comparison)
    edits += take comparison.edits
  }

  for (first, last) in run_ons.find(paired, edits) { found.changes.ties.add_span(first, last) }
  pairs.sort_by(pair => pair.new_index)
  for pair in pairs {
    found.changes.add_move(paired, pair)
    if not pair.is_in_order {
      found.word_count += 2 * paired.after[pair.new_index].line.words().size
      found.lines_out_of_order += 1
    }
  }

  found
}

fn Explanation.add_edit(edit self, paired: Pairing, change: Edit) {
  @word_count += change.removed.size + change.added.size
  @edit_count += 1

  var is_seen = false
  for part in take word_changes(paired, change) {
    (from, to) = part.pages()
    @changes.ties.add(from, to, is_head_or_number: not part.is_correction())
    are_changed = [from, to].map(page => paired.changed_pages.has(page))
    if are_changed.has(false) { @has_unseen_words = true }
    if are_changed.has(true) {
      is_seen = true
    } else if not part.is_whole_page(paired) {
      @hides_a_correction = true
    }

    @changes.words.push(part)
  }

  if not is_seen { @hides_a_correction = true }
}

fn WordChange.is_whole_page(self, paired: Pairing) -> Bool {
  match self {
    :replaced(_, _) => false
    :removed(was) => was.is_whole_page(paired.before)
    :added(now) => now.is_whole_page(paired.after)
  }
}

fn Phrase.is_whole_page(self, lines: [BookLine]) -> Bool {
  start = lines.partition_point(line => line.place.page < @place.page)
  end = lines.partition_point(line => line.place.page <= @place.page)
  text = lines[start..end].filter(line => not line.role.may_be_head())
  @words.size >= text.sum(line => line.line.words().size)
}

fn word_changes(paired: Pairing, change: Edit) -> List<WordChange> {
  removed = phrases(paired.before, change.removed)
  added = phrases(paired.after, change.added)
  has_head_or_number = change.removed.any(word => paired.before[word.line].role.is_likely_head())
    or change.added.any(word => paired.after[word.line].role.is_likely_head())
  if removed is [was] and added is [now] and not has_head_or_number { return [:replaced(was, now)] }

  // An edit that covers several pages is told a page at a time. So is one to a head or a page
  // number, which belongs to its page.
  var found = List<WordChange>(), next = 0
  for was in removed {
    while added.get(next) is some(now) and now.place.page < was.place.page {
      found.push(:added(now))
      next += 1
    }

    if added.get(next) is some(now) and now.place.page == was.place.page {
      found.push(:replaced(was, now))
      next += 1
    } else {
      found.push(:removed(was))
    }
  }

  found + added[next..].map(now => WordChange.added(now))
}

fn phrases(lines: [BookLine], words: [PlacedWord]) -> List<Phrase> {
  var found = List<Phrase>()
  for placed in words {
    BookLine { place, role, .. } = lines[placed.line]
    is_recurring_head = role.is_recurring_head()
    if edit found.last() is some(phrase)
        and phrase.place.page == place.page
        and place.line <= phrase.place.line + phrase.line_count {
      phrase.line_count = place.line - phrase.place.line + 1
      phrase.words.push(placed.word)
      if not is_recurring_head { phrase.is_recurring_head = false }
    } else {
      found.push(Phrase { place, line_count: 1, words: [placed.word], is_recurring_head })
    }
  }

  found
}

// Records where a passage's unchanged words went. Returns the lines that turn out to have moved
// whole, which were too short to be paired by their looks alone.
fn Changes.add_reflow(edit self, paired: Pairing, comparison: Comparison) -> List<LinePair> {
  edited = Set.of(comparison.edits.flat_map(change => change.added.map(word => word.line)))
  var whole_lines = List<LinePair>()
  for kept in comparison.kept.chunks_by(word => word.new_line) {
    (old_index, new_index) = (kept[0].old_line, kept[0].new_line)
    line = paired.after[new_index]
    if not edited.has(new_index) {
      if kept.all(word => word.old_line == old_index)
          and paired.before[old_index].shape_id == line.shape_id {
        whole_lines.push(LinePair { old_index, new_index })
        continue
      }

      @reflowed.push(line.place)
      @tie_in_order(paired.before[old_index], line)
    }

    for word in kept {
      was = paired.before[word.old_line]
      if was.place.page != line.place.page {
        @carried.increment((was.place.page, line.place.page))
        @tie_in_order(was, line)
      }
    }
  }

  whole_lines
}

fn Changes.add_move(edit self, paired: Pairing, pair: LinePair) {
  was = paired.before[pair.old_index]
  now = paired.after[pair.new_index]
  if pair.is_in_order and was.spot() == now.spot() { return }
  if pair.is_in_order {
    @tie_in_order(was, now)
  } else {
    @ties.add_jump(was.place.page, now.place.page)
  }

  move = Move {
    from: was.place,
    to: now.place,
    line_count: 1,
    right: now.line.left() - was.line.left(),
    down: now.line.baseline - was.line.baseline,
    is_in_order: pair.is_in_order,
  }

  if edit @moves.last() is some(last) and last.next_line() == move {
    last.line_count += 1
  } else {
    @moves.push(move)
  }
}

fn Changes.tie_in_order(edit self, was: BookLine, now: BookLine) {
  @ties.add(was.place.page, now.place.page, was.role.is_likely_head() and now.role.is_likely_head())
}

// How the line below these would have moved, if it had moved with them.
fn Move.next_line(self) -> Move {
  Move {
    ..self,
    from: Place { page: @from.page, line: @from.line + @line_count },
    to: Place { page: @to.page, line: @to.line + @line_count },
    line_count: 1,
  }
}
