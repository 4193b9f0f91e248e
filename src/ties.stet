// What differs on each changed page, and what ties it to others. Pages are counted from 0.
import ./movement { Movement }
import ./pairing { BookLine, Pairing }
import ./phrases { WordChange }

// Every changed page is in `text_pages` or `margin_pages`, and may be in both. A page that looks
// the same is in `text_pages` if text flowed through it.
pub data Ties {
  text_pages: Set<Int> = Set(),    // those where text moved or was corrected
  margin_pages: Set<Int> = Set(),  // those where a head or a page number differs, but is in order
  spans: Set<(Int, Int)> = Set(),  // the first and last page of a stretch that belongs together
  jumps: Set<(Int, Int)> = Set(),  // the pages that a line left and reached, out of order
}

// `run_ons` are the pages on each side of each break that a correction runs over.
pub fn find(paired: Pairing, words: [WordChange], moved: Movement, run_ons: [(Int, Int)]) -> Ties {
  var found = Ties {}
  for change in words {
    (from, to) = change.pages()
    found.add(from, to, is_head_or_number: not change.is_correction())
  }

  for (first, last) in run_ons { found.add_span(first, last) }
  for word in moved.reflowed + moved.carried {
    found.add_in_order(paired.before[word.old_line], paired.after[word.new_line])
  }

  for pair in moved.lines {
    was = paired.before[pair.old_index]
    now = paired.after[pair.new_index]
    if pair.is_in_order {
      found.add_in_order(was, now)
    } else {
      found.add_jump(was.place.page, now.place.page)
    }
  }

  found
}

fn Ties.add_in_order(edit self, was: BookLine, now: BookLine) {
  @add(was.place.page, now.place.page, was.role.is_likely_head() and now.role.is_likely_head())
}

// Records a difference that starts on one page and ends on another, or on the same one.
pub fn Ties.add(edit self, from: Int, to: Int, is_head_or_number: Bool) {
  if is_head_or_number {
    @margin_pages.extend([from, to])
  } else {
    @text_pages.extend([from, to])
    @add_span(from, to)
  }
}

fn Ties.add_span(edit self, one: Int, other: Int) {
  if one != other { @spans.add((min(one, other), max(one, other))) }
}

// A line that's out of order is a correction, even if it stands in a margin.
pub fn Ties.add_jump(edit self, from: Int, to: Int) {
  @text_pages.extend([from, to])
  if from != to { @jumps.add((from, to)) }
}
