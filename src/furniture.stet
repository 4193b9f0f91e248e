// Tells a page's body from what surrounds it. Text flows past running heads, footnotes and page
// numbers without changing its order.
import ./lines { Line }

// A `margin` line is a running head or a page number.
pub type Role = body | margin | footnote

// Returns the role of each of a page's lines.
pub fn roles(page: [Line]) -> List<Role> {
  if page.size <= 1 { return List.filled(page.size, Role.margin) }
  var found = List.filled(page.size, Role.body), end = page.size
  if are_set_apart(page[0], page[1]) { found[0] = :margin }
  if are_set_apart(page[end - 2], page[end - 1]) {
    end -= 1
    found[end] = :margin
  }

  usual_size = page.map(line => line.size).sorted()[page.size / 2]
  while end > 1 and page[end - 1].size < usual_size {
    end -= 1
    found[end] = :footnote
  }

  found
}

// The lines of a paragraph are seldom more than one and a half times their size apart.
fn are_set_apart(above: Line, below: Line) -> Bool {
  2 * (below.baseline - above.baseline) > 3 * max(above.size, below.size)
}
