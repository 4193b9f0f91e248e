// Finds the corrections that run over a page break. The edits can't show that by themselves, since
// one may be cut in two by a footnote's words, or reach past a line that's out of order.
import ./pairing { BookLine, Pairing }
import ./wording { Edit, PlacedWord }

// How the text of a page begins and ends, in one edition.
data Edges { page: Int, begins_changed: Bool, ends_changed: Bool }

// Returns the pages on each side of every such break. Some may be there twice.
pub fn find(paired: Pairing, edits: [Edit]) -> List<(Int, Int)> {
  var breaks = List<(Int, Int)>()

  // Text runs on past a footnote. But what looks like one may be a listing, which runs on itself.
  for with_footnotes in [false, true] {
    before = edges_of(paired.before, edits, change => change.removed, with_footnotes)
    after = edges_of(paired.after, edits, change => change.added, with_footnotes)
    breaks += breaks_within(before) + breaks_within(after)
    breaks += breaks_between(before, after) + breaks_between(after, before)
  }

  breaks
}

// Leaves out the pages that have no text.
fn edges_of(
  lines: [BookLine],
  edits: [Edit],
  words_of: fn(Edit) -> [PlacedWord],
  with_footnotes: Bool,
) -> List<Edges> {
  var changed_starts = Set<Int>(), changed_ends = Set<Int>()
  for change in edits {
    for word in words_of(change) {
      if word.starts_line { changed_starts.add(word.line) }
      if word.ends_line { changed_ends.add(word.line) }
    }
  }

  var found = List<Edges>()
  for index, line in lines {
    if line.is_head_or_number or (line.role is :footnote and not with_footnotes) { continue }
    (page, ends_changed) = (line.place.page, changed_ends.has(index))
    if edit found.last() is some(last) and last.page == page {
      last.ends_changed = ends_changed
    } else {
      found.push(Edges { page, begins_changed: changed_starts.has(index), ends_changed })
    }
  }

  found
}

fn breaks_within(edition: [Edges]) -> List<(Int, Int)> {
  var breaks = List<(Int, Int)>()
  for at, edges in edition {
    if edges.ends_changed and edition.get(at + 1) is some(next) and next.begins_changed {
      breaks.push((edges.page, next.page))
    }
  }

  breaks
}

// Words may be cut on one side of a break, and others put in on the other.
fn breaks_between(ours: [Edges], theirs: [Edges]) -> List<(Int, Int)> {
  begun = Set.of(theirs.filter(edges => edges.begins_changed).map(edges => edges.page))
  ours
    .filter(edges => edges.ends_changed and begun.has(edges.page + 1))
    .map(edges => (edges.page, edges.page + 1))
}
