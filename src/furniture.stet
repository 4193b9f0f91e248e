// Tells a page's body from what surrounds it. Text flows past running heads, footnotes and page
// numbers without changing its order.
import ./lines { Line }

// A `margin` line is a running head or a page number.
pub type Role = body | margin | footnote

// Returns the role of each line of each page.
pub fn roles(pages: [List<Line>]) -> List<List<Role>> {
  habits = habits_of(pages)
  margins = margin_baselines(pages, habits)
  pages.map(page => roles_on(page, margins, habits.text_size))
}

// Returns the baselines on which most pages that reach them begin or end, with a line that's set
// apart from the rest. One page can't tell that from a chapter's title or a short paragraph.
fn margin_baselines(pages: [List<Line>], habits: Habits) -> Set<Int> {
  var votes = Map<Int, Int>(), tops = List<Int>(), bottoms = List<Int>()
  for page in pages {
    if page.size < 2 { continue }
    (first, last) = (page[0], page[page.size - 1])
    votes.get_or_insert(first.baseline, 0) += vote(habits.is_set_apart(first, page[1]))
    votes.get_or_insert(last.baseline, 0) += vote(
      habits.is_set_apart(last, page[page.size - 2]) and not habits.is_footnote(last)
    )
    tops.push(first.baseline)
    bottoms.push(last.baseline)
  }

  tops.sort()
  bottoms.sort()
  var margins = Set<Int>()
  for baseline, balance in votes {
    pages_across = tops.partition_point(top => top < baseline)
      - bottoms.partition_point(bottom => bottom <= baseline)
    if balance > pages_across { margins.add(baseline) }
  }

  margins
}

fn vote(is_margin: Bool) -> Int {
  if is_margin { 1 } else { -1 }
}

// What's usual in a book, where it has enough lines to show it.
data Habits {
  text_size: Int?,
  leading: Int?,                      // the distance between baselines
  ends: Map<(Int, List<Char>), Int>,  // counts each page's first and last line, by `end_key`
}

fn habits_of(pages: [List<Line>]) -> Habits {
  var gaps = List<Int>(), ends = Map<(Int, List<Char>), Int>()
  for page in pages {
    if page.size < 2 { continue }
    for line in [page[0], page[page.size - 1]] { ends.increment(end_key(line)) }

    // It takes three evenly spaced lines, none of which could be in a margin.
    for at in 2..page.size - 2 {
      gap = page[at].baseline - page[at - 1].baseline
      if gap == page[at + 1].baseline - page[at].baseline { gaps.push(gap) }
    }
  }

  text_size = median(pages.flat_map(page => page.map(line => line.size)))
  Habits { text_size, leading: median(gaps), ends }
}

fn median(numbers: [Int]) -> Int? { numbers.sorted().get(numbers.size / 2) }

// A head or a page number is the same from page to page, apart from its digits.
pub fn end_key(line: Line) -> (Int, List<Char>) {
  letters = line.glyphs.map(glyph => glyph.mark.letter)
  (line.baseline, letters.filter(letter => not letter.is_digit()))
}

fn Habits.recurs(self, end: Line) -> Bool { @ends[end_key(end)] > 1 }

// The lines of a paragraph are seldom more than one and a half times their size apart. In a book
// where they are, a page's first or last line has to be further off still, or to recur.
fn Habits.is_set_apart(self, end: Line, neighbor: Line) -> Bool {
  gap = (end.baseline - neighbor.baseline).abs()
  is_usual_gap = @leading is some(leading) and 4 * gap <= 5 * leading
  2 * gap > 3 * max(end.size, neighbor.size) and (not is_usual_gap or @recurs(end))
}

// A footnote of one line is set apart just as a page number is.
fn Habits.is_footnote(self, last: Line) -> Bool {
  @text_size is some(size) and last.size < size and not @recurs(last)
}

// Footnotes are the small type that ends the page. They may fill most of it, if the rest is in the
// book's `text_size`.
fn roles_on(page: [Line], margins: Set<Int>, text_size: Int?) -> List<Role> {
  var found = page.map(line => if margins.has(line.baseline) { Role.margin } else { Role.body })
  var usual_size = median(page.map(line => line.size)) else return found
  for at, line in page {
    if found[at] is :body and line.size == text_size { usual_size = max(usual_size, line.size) }
  }

  for at in reverse 0..page.size {
    if found[at] is :margin { continue }
    if page[at].size >= usual_size { break }
    found[at] = :footnote
  }

  found
}
