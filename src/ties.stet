// What differs on each changed page, and what ties it to others. Pages are counted from 0.

// Every changed page is in `text_pages` or `margin_pages`, and may be in both. A page that looks
// the same is in `text_pages` if text flowed through it.
pub data Ties {
  text_pages: Set<Int> = Set(),    // those where text moved or was corrected
  margin_pages: Set<Int> = Set(),  // those where a head or a page number differs, but is in order
  spans: Set<(Int, Int)> = Set(),  // the first and last page of a stretch that belongs together
  jumps: Set<(Int, Int)> = Set(),  // the pages that a line left and reached, out of order
}

// Records a difference that starts on one page and ends on another, or on the same one.
pub fn Ties.add(edit self, from: Int, to: Int, is_head_or_number: Bool) {
  if is_head_or_number {
    @margin_pages.extend([from, to])
  } else {
    @text_pages.extend([from, to])
    @add_span(from, to)
  }
}

pub fn Ties.add_span(edit self, one: Int, other: Int) {
  if one != other { @spans.add((min(one, other), max(one, other))) }
}

// A line that's out of order is a correction, even if it stands in a margin.
pub fn Ties.add_jump(edit self, from: Int, to: Int) {
  @text_pages.extend([from, to])
  if from != to { @jumps.add((from, to)) }
}
