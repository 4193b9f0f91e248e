// Tells a page's body from what surrounds it. Text flows past running heads, footnotes and page
// numbers without changing its order.
import ./lines { Line }

// A `margin` line is a running head or a page number.
pub type Role = body | margin | footnote

// Returns the baselines on which most pages that reach them begin or end, with a line that's set
// apart from the rest. One page can't tell that from a chapter's title or a short paragraph.
pub fn margin_baselines(pages: [List<Line>]) -> Set<Int> {
  var votes = Map<Int, Int>(), tops = List<Int>(), bottoms = List<Int>()
  for page in pages {
    if page.size < 2 { continue }
    (first, last) = (page[0], page[page.size - 1])
    votes.get_or_insert(first.baseline, 0) += vote(first, page[1])
    votes.get_or_insert(last.baseline, 0) += vote(page[page.size - 2], last)
    tops.push(first.baseline)
    bottoms.push(last.baseline)
  }

  tops.sort()
  bottoms.sort()
  var margins = Set<Int>()
  for baseline, balance in votes {
    pages_across = tops.partition_point(top => top < baseline)
      - bottoms.partition_point(bottom => bottom <= baseline)
    if balance > pages_across { margins.add(baseline) }
  }

  margins
}

fn vote(above: Line, below: Line) -> Int {
  if are_set_apart(above, below) { 1 } else { -1 }
}

// The lines of a paragraph are seldom more than one and a half times their size apart.
fn are_set_apart(above: Line, below: Line) -> Bool {
  2 * (below.baseline - above.baseline) > 3 * max(above.size, below.size)
}

// Returns the role of each of a page's lines. Footnotes are the small type that ends the page.
pub fn roles(page: [Line], margins: Set<Int>) -> List<Role> {
  var found = page.map(line => if margins.has(line.baseline) { Role.margin } else { Role.body })
  if page.is_empty() { return found }
  usual_size = page.map(line => line.size).sorted()[page.size / 2]
  for at in reverse 0..page.size {
    if found[at] is :margin { continue }
    if page[at].size >= usual_size { break }
    found[at] = :footnote
  }

  found
}
