// Tells a page's body from what surrounds it. Text flows past running heads, footnotes and page
// numbers without changing its order.
import ./lines { Line }

// A `margin` line is a running head or a page number.
pub type Role = body | margin | footnote

// Returns the baselines on which most of a book's lines are at the top or the bottom of their page,
// and set apart from the rest. One page can't tell that from a heading or a short paragraph.
pub fn margin_baselines(pages: [List<Line>]) -> Set<Int> {
  var votes = Map<Int, Int>()
  for page in pages {
    if page.size < 2 { continue }
    last = page.size - 1
    for at, line in page {
      is_apart = (at == 0 and are_set_apart(line, page[1]))
        or (at == last and are_set_apart(page[last - 1], line))
      votes.get_or_insert(line.baseline, 0) += if is_apart { 1 } else { -1 }
    }
  }

  Set.of(votes.filter((_, balance) => balance > 0).keys())
}

// The lines of a paragraph are seldom more than one and a half times their size apart.
fn are_set_apart(above: Line, below: Line) -> Bool {
  2 * (below.baseline - above.baseline) > 3 * max(above.size, below.size)
}

// Returns the role of each of a page's lines. Footnotes are the small type that ends the page.
pub fn roles(page: [Line], margins: Set<Int>) -> List<Role> {
  var found = page.map(line => if margins.has(line.baseline) { Role.margin } else { Role.body })
  if page.is_empty() { return found }
  usual_size = page.map(line => line.size).sorted()[page.size / 2]
  for at in reverse 0..page.size {
    if found[at] is :margin { continue }
    if page[at].size >= usual_size { break }
    found[at] = :footnote
  }

  found
}
