// Follows the text through both editions. Paired lines that keep their order are its fixed points,
// and the unpaired lines between two of those are a passage, which has to be compared word by word.
import diff
import ./pairing { BookLine, Pairing }

// Indexes of a line in each edition. It's out of order if it passed other lines, or they passed it.
pub data LinePair { old_index: Int, new_index: Int, is_in_order: Bool }

// The indexes of the unpaired lines between two fixed points.
pub data Passage { before: List<Int> = [], after: List<Int> = [] }

// `pairs` are in the new edition's order, and leave out the page furniture that stayed in place.
pub data Flow { pairs: List<LinePair> = [], passages: List<Passage> = [] }

pub fn follow(pairing: Pairing) -> Flow {
  furniture = fixed_furniture(pairing)
  var old_order = List<Int>(), new_order = List<Int>()
  for old_index, line in pairing.before {
    if line.partner is some(new_index) and not furniture.has(new_index) {
      old_order.push(old_index)
    }
  }

  for new_index, line in pairing.after {
    if line.partner is some(old_index) and not furniture.has(new_index) {
      new_order.push(old_index)
    }
  }

  var flow = Flow {}, old_start = 0, new_start = 0
  for change in diff.items(old_order, new_order) {
    (at, is_in_order) = match change {
      :same(_, at) => (at, true)
      :added(at) => (at, false)
      :removed(_) => continue  // The same line is added somewhere else.
    }

    old_index = new_order[at]
    new_index = pairing.before[old_index].partner else panic("only paired lines are ordered")
    flow.pairs.push(LinePair { old_index, new_index, is_in_order })
    if is_in_order {
      flow.add_passage(
        unpaired(pairing.before, old_start, old_index),
        unpaired(pairing.after, new_start, new_index),
      )
      (old_start, new_start) = (old_index, new_index)
    }
  }

  flow.add_passage(
    unpaired(pairing.before, old_start, pairing.before.size),
    unpaired(pairing.after, new_start, pairing.after.size),
  )

  flow
}

fn Flow.add_passage(edit self, take before: List<Int>, take after: List<Int>) {
  if not (before.is_empty() and after.is_empty()) { @passages.push(Passage { before, after }) }
}

fn unpaired(lines: [BookLine], start: Int, end: Int) -> List<Int> {
  var indexes = List<Int>()
  for index in start..end {
    if lines[index].partner is none { indexes.push(index) }
  }

  indexes
}

// Furniture that hasn't moved can't be a fixed point, since text flows past it. Returns its indexes
// in the new edition.
fn fixed_furniture(pairing: Pairing) -> Set<Int> {
  var furniture = Set<Int>()
  for new_index, now in pairing.after {
    was = pairing.before[now.partner else continue]
    if was.role is not :body and now.role is not :body and was.spot() == now.spot() {
      furniture.add(new_index)
    }
  }

  furniture
}
