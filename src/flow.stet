// Follows the text through both editions. Paired lines that keep their order are its fixed points,
// and the unpaired lines between two of those are a passage, which has to be compared word by word.
import diff
import ./pairing { BookLine, Pairing }

// Indexes of a line in each edition. It's out of order if it passed other lines, or they passed it.
pub data LinePair { old_index: Int, new_index: Int, is_in_order: Bool }

// The indexes of the unpaired lines between two fixed points.
pub data Passage { before: List<Int> = [], after: List<Int> = [] }

// `pairs` are in the new edition's order, and leave out the page furniture that stayed in place.
pub data Flow { pairs: List<LinePair> = [], passages: List<Passage> = [] }

pub fn follow(pairing: Pairing) -> Flow {
  furniture = fixed_furniture(pairing)
  var old_order = List<Int>(), new_order = List<Int>()
  for old_index, line in pairing.before {
    if line.partner is some(new_index) and not furniture.has(new_index) {
      old_order.push(old_index)
    }
  }

  for new_index, line in pairing.after {
    if line.partner is some(old_index) and not furniture.has(new_index) {
      new_order.push(old_index)
    }
  }

  var flow = Flow {}, old_start = 0, new_start = 0
  for change in diff.items(old_order, new_order) {
    (at, is_in_order) = match change {
      :same(_, at) => (at, true)
      :added(at) => (at, false)
      :removed(_) => continue  // The same line is added somewhere else.
    }

    old_index = new_order[at]
    new_index = pairing.before[old_index].partner else panic("only paired lines are ordered")
    flow.pairs.push(LinePair { old_index, new_index, is_in_order })
    if is_in_order {
      flow.add_passage(
        unpaired(pairing.before, old_start, old_index),
        unpaired(pairing.after, new_start, new_index),
      )
      (old_start, new_start) = (old_index, new_index)
    }
  }

  flow.add_passage(
    unpaired(pairing.before, old_start, pairing.before.size),
    unpaired(pairing.after, new_start, pairing.after.size),
  )

  flow
}

fn Flow.add_passage(edit self, take before: List<Int>, take after: List<Int>) {
  if not (before.is_empty() and after.is_empty()) { @passages.push(Passage { before, after }) }
}

fn unpaired(lines: [BookLine], start: Int, end: Int) -> List<Int> {
  var indexes = List<Int>()
  for index in start..end {
    if lines[index].partner is none { indexes.push(index) }
  }

  indexes
}

// Text flows past running heads, footnotes and page numbers without changing its order, so those
// can't be fixed points. Returns the indexes in the new edition of the ones that haven't moved.
fn fixed_furniture(pairing: Pairing) -> Set<Int> {
  var furniture = Set<Int>(), first = 0
  for page in pairing.after.chunks_by(line => line.place.page) {
    foot = start_of_foot(page)
    for at, line in page {
      has_stayed = line.partner is some(index) and pairing.before[index].spot() == line.spot()
      if has_stayed and (at == 0 or at >= foot) { furniture.add(first + at) }
    }

    first += page.size
  }

  furniture
}

// The foot is the page's last line, and any lines of smaller type that are directly above it.
fn start_of_foot(page: [BookLine]) -> Int {
  usual_size = page.map(each => each.line.size).sorted()[page.size / 2]
  var start = page.size - 1
  while start > 0 and page[start - 1].line.size < usual_size { start -= 1 }
  start
}
