// Finds the corrections that run over a page break. The edits can't show that by themselves, since
// one may be cut in two by a footnote's words, or reach past a line that's out of order.
import ./pairing { BookLine, Pairing }
import ./wording { Edit, PlacedWord }

// How the text of a page begins and ends, in one edition.
data Edges { page: Int, begins_changed: Bool, ends_changed: Bool }

// Returns the pages on each side of every such break. Some may be there twice.
pub fn find(paired: Pairing, edits: [Edit]) -> List<(Int, Int)> {
  var breaks = List<(Int, Int)>()

  // Text runs on past a footnote. But what looks like one may be a listing, which runs on itself.
  for with_footnotes in [false, true] {
    before = edges_of(paired.before, edits, change => change.removed, with_footnotes)
    after = edges_of(paired.after, edits, change => change.added, with_footnotes)
    breaks += breaks_within(before) + breaks_within(after) + gaps(paired, edits, with_footnotes)
  }

  breaks
}

// Leaves out the pages that have no text.
fn edges_of(
  lines: [BookLine],
  edits: [Edit],
  words_of: fn(Edit) -> [PlacedWord],
  with_footnotes: Bool,
) -> List<Edges> {
  var changed_starts = Set<Int>(), changed_ends = Set<Int>()
  for change in edits {
    for word in words_of(change) {
      if word.starts_line { changed_starts.add(word.line) }
      if word.ends_line { changed_ends.add(word.line) }
    }
  }

  var found = List<Edges>()
  for index, line in lines {
    if not is_text(line, with_footnotes) { continue }
    (page, ends_changed) = (line.place.page, changed_ends.has(index))
    if edit found.last() is some(last) and last.page == page {
      last.ends_changed = ends_changed
    } else {
      found.push(Edges { page, begins_changed: changed_starts.has(index), ends_changed })
    }
  }

  found
}

fn breaks_within(edition: [Edges]) -> List<(Int, Int)> {
  var breaks = List<(Int, Int)>()
  for at, edges in edition {
    if edges.ends_changed and edition.get(at + 1) is some(next) and next.begins_changed {
      breaks.push((edges.page, next.page))
    }
  }

  breaks
}

// The words that went may all be on earlier pages than those that took their place, or on later
// ones. Returns the pages on each side of every such gap.
fn gaps(paired: Pairing, edits: [Edit], with_footnotes: Bool) -> List<(Int, Int)> {
  var found = List<(Int, Int)>(), old_pages = List<Int>(), new_pages = List<Int>()
  for at, change in edits {
    old_pages += text_pages(paired.before, change.removed, with_footnotes)
    new_pages += text_pages(paired.after, change.added, with_footnotes)
    if not with_footnotes and edits.get(at + 1)?.follows_on == true { continue }

    for (earlier, later) in [
      (old_pages.last(), new_pages.first()),
      (new_pages.last(), old_pages.first()),
    ] {
      if earlier is some(from) and later is some(to) and from < to { found.push((from, to)) }
    }

    old_pages.clear()
    new_pages.clear()
  }

  found
}

fn text_pages(lines: [BookLine], words: [PlacedWord], with_footnotes: Bool) -> List<Int> {
  words.filter_map(word => {
    line = lines[word.line]
    if is_text(line, with_footnotes) { some(line.place.page) } else { none }
  })
}

fn is_text(line: BookLine, with_footnotes: Bool) -> Bool {
  not line.is_head_or_number and (with_footnotes or line.role is not :footnote)
}
