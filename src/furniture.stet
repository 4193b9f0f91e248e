// Tells a page's body from what surrounds it. Text flows past running heads, footnotes and page
// numbers without changing its order. A "head" is a running head or a page number, and a "margin"
// is a baseline on which an edition has them.
import ./lines { Line }

pub type Role = body | footnote | head(Evidence)

// Every line in a margin is called a head, but it may really be a title or a short paragraph. So
// there are four questions about it, below. Which one to ask depends on what a wrong answer costs.
data Evidence {
  margin: Support,
  recurs: Bool,  // on another page of either edition, since a head may have been moved or corrected
}

// What else says that a line's baseline is a margin, besides the spacing of its own edition.
type Support =
  | nothing
  | recurring_line  // some line on that baseline recurs in this edition
  | other_edition   // that has the margin too, or has nothing on the line's page

// It's in a margin. That's enough to pair lines, and for flow.stet to let text pass a paired one,
// since the words of partners are still compared.
pub fn Role.may_be_head(self) -> Bool { self is :head(_) }

// It's in a margin that has some support. That's enough for phrases.stet to tell its changes on its
// own page, and for ties.stet to let it join no pages, since a wrong guess only splits a quotation
// or a disturbance.
pub fn Role.is_likely_head(self) -> Bool {
  self is :head(evidence) and evidence.margin is not :nothing
}

// It's a likely head that the other edition bears out. pairing.stet and flow.stet only keep such a
// line apart from the body, since a wrong guess reports text that only moved as removed and added.
pub fn Role.is_surely_head(self) -> Bool {
  self is :head(evidence) and evidence.margin is :other_edition
}

// It's a likely head that recurs itself, as a page's own title doesn't, however sure its margin is.
// `costs` only leaves out the words of such a line, since a wrong guess hides a correction. A
// likely head that doesn't recur may be either, so run_ons.stet tries it both ways.
pub fn Role.is_recurring_head(self) -> Bool {
  @is_likely_head() and self is :head(evidence) and evidence.recurs
}

// Takes the lines of each page of both editions, and returns the role of each.
pub fn roles(before: [List<Line>], after: [List<Line>]) -> (List<List<Role>>, List<List<Role>>) {
  (was, now) = (layout_of(before), layout_of(after))
  margins = was.margins.union(now.margins)
  var in_either = Sightings {}
  for pages in [before, after] { in_either.add_all_on(margins, pages) }
  (was.roles(now, in_either), now.roles(was, in_either))
}

// The pages on which some lines were seen. A line recurs if, apart from its digits, it's also on
// that baseline of another page. Those who ask differ only in which lines they add.
data Sightings { pages: Map<(Int, List<Char>), Set<Int>> = Map() }

fn Sightings.add(edit self, line: Line, page: Int) {
  @pages.get_or_insert(baseline_and_letters(line), Set()).add(page)
}

fn Sightings.add_all_on(edit self, baselines: Set<Int>, pages: [List<Line>]) {
  for index, page in pages {
    for line in page {
      if baselines.has(line.baseline) { @add(line, index) }
    }
  }
}

// The line has to have been added.
fn Sightings.recurs(self, line: Line) -> Bool { @pages[baseline_and_letters(line)].size > 1 }

fn baseline_and_letters(line: Line) -> (Int, List<Char>) {
  letters = line.glyphs.map(glyph => glyph.mark.letter)
  (line.baseline, letters.filter(letter => not letter.is_digit()))
}

// What one edition shows by itself.
data Layout { pages: [List<Line>], margins: Set<Int>, text_size: Int? }

fn layout_of(pages: [List<Line>]) -> Layout {
  habits = habits_of(pages)
  Layout { pages, margins: margin_baselines(pages, habits), text_size: habits.text_size }
}

fn Layout.roles(self, other: Layout, in_either: Sightings) -> List<List<Role>> {
  recurring = @margins_with_a_recurring_line()
  List.filled_by(@pages.size, index => {
    is_blank_in_other = index >= other.pages.size or other.pages[index].is_empty()
    var found = @pages[index].map(line => {
      if not @margins.has(line.baseline) { return Role.body }
      margin: Support = if other.margins.has(line.baseline) or is_blank_in_other {
        :other_edition
      } else if recurring.has(line.baseline) {
        :recurring_line
      } else {
        :nothing
      }

      Role.head(Evidence { margin, recurs: in_either.recurs(line) })
    })

    mark_footnotes(edit found, @pages[index], @text_size)
    found
  })
}

// Only this edition counts here, or a short paragraph that went to another page would recur.
fn Layout.margins_with_a_recurring_line(self) -> Set<Int> {
  var seen = Sightings {}, found = Set<Int>()
  seen.add_all_on(@margins, @pages)
  for page in @pages {
    for line in page {
      if @margins.has(line.baseline) and seen.recurs(line) { found.add(line.baseline) }
    }
  }

  found
}

// Returns the baselines on which most pages that reach them begin or end, with a line that's set
// apart from the rest. One page can't tell that from a chapter's title or a short paragraph.
fn margin_baselines(pages: [List<Line>], habits: Habits) -> Set<Int> {
  var votes = Map<Int, Int>(), tops = List<Int>(), bottoms = List<Int>()
  for page in pages {
    if page.size < 2 { continue }
    (first, last) = (page[0], page[page.size - 1])
    votes.get_or_insert(first.baseline, 0) += vote(habits.is_set_apart(first, page[1]))
    votes.get_or_insert(last.baseline, 0) += vote(
      habits.is_set_apart(last, page[page.size - 2]) and not habits.is_footnote(last)
    )
    tops.push(first.baseline)
    bottoms.push(last.baseline)
  }

  tops.sort()
  bottoms.sort()
  var margins = Set<Int>()
  for baseline, balance in votes {
    pages_across = tops.partition_point(top => top < baseline)
      - bottoms.partition_point(bottom => bottom <= baseline)
    if balance > pages_across { margins.add(baseline) }
  }

  margins
}

fn vote(is_margin: Bool) -> Int {
  if is_margin { 1 } else { -1 }
}

// What's usual in a book, where it has enough lines to show it.
data Habits {
  text_size: Int?,
  leading: Int?,    // the distance between baselines
  ends: Sightings,  // each page's first and last line, since the margins aren't known yet
}

fn habits_of(pages: [List<Line>]) -> Habits {
  var gaps = List<Int>(), ends = Sightings {}
  for index, page in pages {
    if page.size < 2 { continue }
    for line in [page[0], page[page.size - 1]] { ends.add(line, index) }

    // It takes three evenly spaced lines, none of which could be in a margin.
    for at in 2..page.size - 2 {
      gap = page[at].baseline - page[at - 1].baseline
      if gap == page[at + 1].baseline - page[at].baseline { gaps.push(gap) }
    }
  }

  text_size = median(pages.flat_map(page => page.map(line => line.size)))
  Habits { text_size, leading: median(gaps), ends }
}

fn median(numbers: [Int]) -> Int? { numbers.sorted().get(numbers.size / 2) }

// The lines of a paragraph are seldom more than one and a half times their size apart. In a book
// where they are, a page's first or last line has to be further off still, or to recur.
fn Habits.is_set_apart(self, end: Line, neighbor: Line) -> Bool {
  gap = (end.baseline - neighbor.baseline).abs()
  is_usual_gap = @leading is some(leading) and 4 * gap <= 5 * leading
  2 * gap > 3 * max(end.size, neighbor.size) and (not is_usual_gap or @ends.recurs(end))
}

// A footnote of one line is set apart just as a page number is.
fn Habits.is_footnote(self, last: Line) -> Bool {
  @text_size is some(size) and last.size < size and not @ends.recurs(last)
}

// Footnotes are the small type that ends the page. They may fill most of it, if the rest is in the
// book's `text_size`.
fn mark_footnotes(edit found: List<Role>, page: [Line], text_size: Int?) {
  var usual_size = median(page.map(line => line.size)) else return
  for at, line in page {
    if found[at] is :body and line.size == text_size { usual_size = max(usual_size, line.size) }
  }

  for at in reverse 0..page.size {
    if found[at].may_be_head() { continue }
    if page[at].size >= usual_size { break }
    found[at] = :footnote
  }
}
