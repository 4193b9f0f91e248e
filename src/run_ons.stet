// Finds the corrections that run over a page break. The edits can't show that by themselves, since
// one may be cut in two by a footnote's words, or reach past a line that's out of order.
import ./pairing { BookLine, Pairing }
import ./wording { Edit, PlacedWord }

// How the text of a page begins and ends, in one edition.
data Edges { page: Int, begins_changed: Bool, ends_changed: Bool }

// Which doubtful lines are taken for text. A lone head is one that doesn't recur.
data Reading { with_footnotes: Bool, with_lone_heads: Bool }

// Returns the pages on each side of every such break. Some may be there twice.
pub fn find(paired: Pairing, edits: [Edit]) -> List<(Int, Int)> {
  var breaks = List<(Int, Int)>()

  // Text runs on past a footnote. But what looks like one may be a listing, which runs on itself.
  // In the same way, what looks like a head may be a title.
  for with_footnotes in [false, true] {
    for with_lone_heads in [false, true] {
      reading = Reading { with_footnotes, with_lone_heads }
      before = edges_of(paired.before, edits, change => change.removed, reading)
      after = edges_of(paired.after, edits, change => change.added, reading)
      breaks += breaks_within_edition(before)
        + breaks_within_edition(after)
        + breaks_between_editions(paired, edits, reading)
    }
  }

  breaks
}

// Leaves out the pages that have no text.
fn edges_of(
  lines: [BookLine],
  edits: [Edit],
  words_of: fn(Edit) -> [PlacedWord],
  reading: Reading,
) -> List<Edges> {
  var changed_starts = Set<Int>(), changed_ends = Set<Int>()
  for change in edits {
    for word in words_of(change) {
      if word.starts_line { changed_starts.add(word.line) }
      if word.ends_line { changed_ends.add(word.line) }
    }
  }

  var found = List<Edges>()
  for index, line in lines {
    if not reading.is_text(line) { continue }
    (page, ends_changed) = (line.place.page, changed_ends.has(index))
    if edit found.last() is some(last) and last.page == page {
      last.ends_changed = ends_changed
    } else {
      found.push(Edges { page, begins_changed: changed_starts.has(index), ends_changed })
    }
  }

  found
}

fn breaks_within_edition(edition: [Edges]) -> List<(Int, Int)> {
  var breaks = List<(Int, Int)>()
  for at, edges in edition {
    if edges.ends_changed and edition.get(at + 1) is some(next) and next.begins_changed {
      breaks.push((edges.page, next.page))
    }
  }

  breaks
}

// The words that went may all be on earlier pages than those that took their place, or on later
// ones. Returns the pages on each side of every such stretch.
fn breaks_between_editions(paired: Pairing, edits: [Edit], reading: Reading) -> List<(Int, Int)> {
  var found = List<(Int, Int)>(), old_pages = List<Int>(), new_pages = List<Int>()
  for at, change in edits {
    old_pages += text_pages(paired.before, change.removed, reading)
    new_pages += text_pages(paired.after, change.added, reading)
    if not reading.with_footnotes and edits.get(at + 1)?.follows_on == true { continue }

    for (earlier, later) in [
      (old_pages.last(), new_pages.first()),
      (new_pages.last(), old_pages.first()),
    ] {
      if earlier is some(from) and later is some(to) and from < to { found.push((from, to)) }
    }

    old_pages.clear()
    new_pages.clear()
  }

  found
}

fn text_pages(lines: [BookLine], words: [PlacedWord], reading: Reading) -> List<Int> {
  words.filter_map(word => {
    line = lines[word.line]
    if reading.is_text(line) { some(line.place.page) } else { none }
  })
}

fn Reading.is_text(self, line: BookLine) -> Bool {
  is_head = if @with_lone_heads {
    line.role.is_recurring_head()
  } else {
    line.role.is_likely_head()
  }

  not is_head and (@with_footnotes or line.role is not :footnote)
}
