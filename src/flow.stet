// Follows the text through both editions. Paired lines of the body that keep their order are its
// fixed points. The unpaired lines between two of those are a passage, which has to be compared
// word by word. Any running heads and page numbers among them are compared apart.
import diff
import ./order
import ./pairing { BookLine, Pairing }

// Indexes of a line in each edition. It's out of order if it passed other lines, or they passed it.
pub data LinePair { old_index: Int, new_index: Int, is_in_order: Bool = true }

// The indexes of a passage's lines in each edition.
pub data Passage { before: List<Int>, after: List<Int> }

// The two lines of each pair look alike.
pub data Flow { pairs: List<LinePair> = [], passages: List<Passage> = [] }

pub fn follow(pairing: Pairing) -> Flow {
  var flow = Flow {}
  var body = List<LinePair>(), footnotes = List<LinePair>(), margins = List<LinePair>()
  for new_index, now in pairing.after {
    old_index = now.partner else continue
    was = pairing.before[old_index]
    pair = LinePair { old_index, new_index }
    if was.shape_id != now.shape_id {
      flow.passages.push(Passage { before: [old_index], after: [new_index] })
    } else if was.role.may_be_head() and now.role.may_be_head() {
      margins.push(pair)
    } else if was.role is :footnote and now.role is :footnote {
      footnotes.push(pair)
    } else {
      body.push(pair)
    }
  }

  mark_out_of_order(edit body, pairing)
  mark_out_of_order(edit footnotes, pairing)
  fixed_points = body.filter(pair => pair.is_in_order)
  mark_stray_margins(edit margins, pairing, fixed_points)
  mark_stray_footnotes(edit footnotes, pairing, fixed_points)
  passed = passed_footnotes(pairing, fixed_points)
  flow.passages += passages_between(pairing, fixed_points, passed) + passed.values()
  flow.pairs += margins + body + footnotes
  flow
}

// `pairs` are in the new edition's order. The report says nothing of an unchanged page, so its
// lines are in order, and any that passed them aren't. As many others as possible are left in
// order.
fn mark_out_of_order(edit pairs: List<LinePair>, pairing: Pairing) {
  unchanged =
    pairs.filter(pair => not pairing.changed_pages.has(pairing.after[pair.new_index].place.page))
  var candidates = List<Int>()
  for pair in pairs {
    if not is_across(unchanged, pair.old_index, pair.new_index) { candidates.push(pair.old_index) }
  }

  for edit pair in pairs { pair.is_in_order = false }
  for at in order.longest_ascending(pairs.map(pair => pair.old_index), allowed: candidates) {
    pairs[at].is_in_order = true
  }
}

// A line that's only once in the margins may be the title of a short chapter. So it's out of order
// if it passes text to reach another page, and none of its old page's text goes there too.
fn mark_stray_margins(edit margins: List<LinePair>, pairing: Pairing, fixed_points: [LinePair]) {
  text_moves = Set.of(fixed_points.map(pair => pair.pages(pairing)))
  repeated = pairing.repeated_shapes(line => line.role.may_be_head())
  for edit pair in margins {
    (from, to) = pair.pages(pairing)
    pair.is_in_order = from == to
      or text_moves.has((from, to))
      or repeated.has(pairing.after[pair.new_index].shape_id)
      or not is_across(fixed_points, pair.old_index, pair.new_index)
  }
}

// A footnote that changes pages only passes text on the page that it goes down to, or comes up
// from. Small type that goes further may be a listing that was moved.
fn mark_stray_footnotes(
  edit footnotes: List<LinePair>,
  pairing: Pairing,
  fixed_points: [LinePair],
) {
  for edit pair in footnotes {
    (from, to) = pair.pages(pairing)
    (old_rank, new_rank) = ranks(fixed_points, pair.old_index, pair.new_index)
    if from == to or old_rank == new_rank { continue }
    (passed_from, passed_to) = fixed_points[min(old_rank, new_rank)].pages(pairing)
    if passed_from != from and passed_to != to { pair.is_in_order = false }
  }
}

fn LinePair.pages(self, pairing: Pairing) -> (Int, Int) {
  (pairing.before[@old_index].place.page, pairing.after[@new_index].place.page)
}

// The two lines are on opposite sides of one of `pairs`, which are in order.
fn is_across(pairs: [LinePair], old_index: Int, new_index: Int) -> Bool {
  (old_rank, new_rank) = ranks(pairs, old_index, new_index)
  old_rank != new_rank
}

// Returns how many of `pairs` come before each of the two lines.
fn ranks(pairs: [LinePair], old_index: Int, new_index: Int) -> (Int, Int) {
  (
    pairs.partition_point(pair => pair.old_index < old_index),
    pairs.partition_point(pair => pair.new_index < new_index),
  )
}

// A changed footnote can stay on its page while a fixed point spills past it, which would put its
// two versions in different passages. Returns a passage for the footnotes of each such page.
fn passed_footnotes(pairing: Pairing, fixed_points: [LinePair]) -> Map<Int, Passage> {
  new_footnotes = unpaired_footnotes_by_page(pairing.after)
  var passed = Map<Int, Passage>()
  for page, before in unpaired_footnotes_by_page(pairing.before) {
    after = new_footnotes.get(page) else continue
    if is_across(fixed_points, before[0], after[0]) { passed[page] = Passage { before, after } }
  }

  passed
}

fn unpaired_footnotes_by_page(lines: [BookLine]) -> Map<Int, List<Int>> {
  var by_page = Map<Int, List<Int>>()
  for index, line in lines {
    if line.role is :footnote and line.partner is none {
      by_page.get_or_insert(line.place.page, []).push(index)
    }
  }

  by_page
}

fn passages_between(
  pairing: Pairing,
  fixed_points: [LinePair],
  passed: Map<Int, Passage>,
) -> List<Passage> {
  ends = LinePair { old_index: pairing.before.size, new_index: pairing.after.size }
  var passages = List<Passage>(), start = LinePair { old_index: 0, new_index: 0 }
  for end in fixed_points + [ends] {
    before = lines_left(pairing.before, start.old_index, end.old_index, passed)
    after = lines_left(pairing.after, start.new_index, end.new_index, passed)
    (text, margins) = Passage { before, after }.split(pairing, line => line.role.is_surely_head())
    passages += ([text] + margins.head_by_head(pairing)).filter(part => not part.is_empty())
    start = end
  }

  passages
}

pub fn Passage.is_empty(self) -> Bool { @before.is_empty() and @after.is_empty() }

// Returns a passage of the lines that aren't set aside, and one of those that are.
pub fn Passage.split(self, pairing: Pairing, is_aside: fn(BookLine) -> Bool) -> (Passage, Passage) {
  parts = [false, true].map(wanted => Passage {
    before: @before.filter(index => is_aside(pairing.before[index]) == wanted),
    after: @after.filter(index => is_aside(pairing.after[index]) == wanted),
  })

  (parts[0], parts[1])
}

// Words don't flow from one head or page number to another. So each is only compared with one at
// the same end of its page, or else with one that has the same words. The rest are removed or
// added.
fn Passage.head_by_head(self, pairing: Pairing) -> List<Passage> {
  var rest = copy self
  on_same_page = rest.take_pairs(pairing, line => (line.place.page, line.place.line == 0))
  alike = rest.take_pairs(pairing, line => line.line.words())
  on_same_page
    + alike
    + [Passage { before: rest.before, after: [] }, Passage { before: [], after: rest.after }]
}

// Takes out the lines that have the same key in both editions, and returns a passage for each two.
fn Passage.take_pairs<K: Key + Owned>(
  edit self,
  pairing: Pairing,
  key_of: fn(BookLine) -> K,
) -> List<Passage> {
  old_keys = @before.map(index => key_of(pairing.before[index]))
  new_keys = @after.map(index => key_of(pairing.after[index]))
  var pairs = List<Passage>(), rest = Passage { before: [], after: [] }
  for change in diff.items(old_keys, new_keys) {
    match change {
      :same(old_at, new_at) =>
        pairs.push(Passage { before: [@before[old_at]], after: [@after[new_at]] })
      :removed(at) => rest.before.push(@before[at])
      :added(at) => rest.after.push(@after[at])
    }
  }

  self = rest
  pairs
}

// Returns the unpaired lines in a range, apart from the footnotes in `passed`.
fn lines_left(lines: [BookLine], start: Int, end: Int, passed: Map<Int, Passage>) -> List<Int> {
  var indexes = List<Int>()
  for index in start..end {
    line = lines[index]
    if line.role is :footnote and passed.has(line.place.page) { continue }
    if line.partner is none { indexes.push(index) }
  }

  indexes
}
