// Pairs each line of the old edition with the line of the new one that looks exactly like it, if
// there's one. A line that's left without a partner has changed, or has reflowed. Only in the
// margins can two partners look different.
import diff
import ./furniture { Role }
import ./lines { Line, Shape }
import ./page { Page }

// Two lines can look alike by chance, as closing braces do. A run of this many lines, or one line
// of this many words, is taken to be the same text.
const convincing_run = 3
const convincing_word_count = 4

// Both are counted from 0.
pub data Place { page: Int, line: Int }

Place is Ordered

// Lines that look alike have the same `shape_id`. `partner` is an index into the other edition's
// lines.
pub data BookLine {
  place: Place,
  line: Frozen<Line>,
  role: Role,
  shape_id: Int,
  partner: Int? = none,
  footnotes_before: Int = 0,  // how many lines of unchanged footnotes come before it in the book
}

// All the lines of each edition, in reading order.
pub data Pairing { before: List<BookLine>, after: List<BookLine>, changed_pages: Set<Int> }

pub fn pair_lines(before: [Page], after: [Page], changed_pages: [Int]) -> Pairing {
  (old_pages, new_pages) = (before.map(lines.find), after.map(lines.find))
  (old_roles, new_roles) = furniture.roles(old_pages, new_pages)
  var shapes = Map<Shape, Int>()
  old_lines = book_lines(old_pages, old_roles, edit shapes)
  new_lines = book_lines(new_pages, new_roles, edit shapes)
  changed = Set.of(changed_pages)
  var pairing = Pairing { before: old_lines, after: new_lines, changed_pages: changed }

  // The surest evidence goes first. Runs come before body lines that are merely in the same spot,
  // since a sliding listing often puts one closing brace just where another was.
  pairing.pair_in_place(line => line.role.may_be_head() or not changed.has(line.place.page))
  pairing.pair_margins()
  pairing.pair_runs()
  pairing.pair_in_place(_ => true)
  pairing.pair_anywhere()
  pairing.count_footnotes()
  pairing
}

// Returns the pairing with these lines of the new edition parted from their partners.
pub fn Pairing.without(self, new_indexes: Set<Int>) -> Pairing {
  var rest = copy self
  for index in new_indexes {
    if rest.after[index].partner.take() is some(partner) { rest.before[partner].partner = none }
  }

  rest.count_footnotes()
  rest
}

fn book_lines(
  take pages: List<List<Line>>,
  roles: [List<Role>],
  edit shapes: Map<Shape, Int>,
) -> List<BookLine> {
  var found = List<BookLine>()
  for page_index, page in take pages {
    for index, line in take page {
      unused_id = shapes.size
      shape_id = shapes.get_or_insert(line.shape(), unused_id)
      place = Place { page: page_index, line: index }
      found.push(BookLine {
        place,
        line: Frozen.of(line),
        role: roles[page_index][index],
        shape_id,
      })
    }
  }

  found
}

// Returns the shapes that one edition has more than once, among the lines that are counted.
pub fn Pairing.repeated_shapes(self, is_counted: fn(BookLine) -> Bool) -> Set<Int> {
  var repeated = Set<Int>()
  for edition in [@before[..], @after[..]] {
    var seen = Set<Int>()
    for line in edition {
      if not is_counted(line) { continue }
      if seen.has(line.shape_id) { repeated.add(line.shape_id) } else { seen.add(line.shape_id) }
    }
  }

  repeated
}

fn Pairing.count_footnotes(edit self) {
  count_footnotes_in(edit @before, @after)
  count_footnotes_in(edit @after, @before)
}

fn count_footnotes_in(edit ours: List<BookLine>, theirs: [BookLine]) {
  var count = 0
  for edit line in ours {
    line.footnotes_before = count
    partner = line.partner else continue
    if line.role is :footnote and theirs[partner].role is :footnote { count += 1 }
  }
}

// Two lines with the same spot are the same marks on the same page.
pub fn BookLine.spot(self) -> (Int, Int, Int, Int) {
  (@place.page, @line.baseline, @line.left(), @shape_id)
}

fn Pairing.pair_if_free(edit self, old_index: Int, new_index: Int) {
  if @before[old_index].partner is none and @after[new_index].partner is none {
    @before[old_index].partner = new_index
    @after[new_index].partner = old_index
  }
}

// A heading that was cut can look just like a new page's running head.
fn Pairing.pair_as_moved(edit self, old_index: Int, new_index: Int) {
  was = @before[old_index]
  now = @after[new_index]
  are_both_heads = was.role.may_be_head() and now.role.may_be_head()
  if are_both_heads or not (was.role.is_surely_head() or now.role.is_surely_head()) {
    @pair_if_free(old_index, new_index)
  }
}

// Pairs lines that have the same key. No two lines of one edition do.
fn Pairing.pair_by<K: Key + Copy + Owned>(edit self, key_of: fn(BookLine) -> K?) {
  var by_key = Map<K, Int>()
  for index, line in @before {
    if key_of(line) is some(key) { by_key[key] = index }
  }

  for new_index in 0..@after.size {
    if key_of(@after[new_index]) is some(key) and by_key.get(key) is some(old_index) {
      @pair_if_free(old_index, new_index)
    }
  }
}

fn Pairing.pair_in_place(edit self, is_wanted: fn(BookLine) -> Bool) {
  @pair_by(line => if is_wanted(line) { some(line.spot()) } else { none })
}

// A running head or a page number belongs to its page, even if it now says something else.
fn Pairing.pair_margins(edit self) {
  @pair_by(line => if line.role.may_be_head() {
    some((line.place.page, line.line.baseline))
  } else {
    none
  })
}

fn Pairing.pair_runs(edit self) {
  changes = diff.items(@before.map(line => line.shape_id), @after.map(line => line.shape_id))
  for run in changes.chunks_by(change => change is :same(_, _)) {
    if run.size < convincing_run { continue }
    for change in run {
      if change is :same(old_index, new_index) { @pair_as_moved(old_index, new_index) }
    }
  }
}

// Finds lines that spilled past a running head, or were moved.
fn Pairing.pair_anywhere(edit self) {
  var waiting = Map<Int, Deque<Int>>()
  for index, line in @before {
    if line.partner is none {
      waiting.get_or_insert(line.shape_id, Deque()).push_back(index)
    }
  }

  var proposed = List<(Int, Int)>()
  for new_index, line in @after {
    if line.partner is not none { continue }
    edit candidates = waiting.get(line.shape_id) else continue
    if candidates.pop_front() is some(old_index) { proposed.push((old_index, new_index)) }
  }

  for (old_index, new_index) in proposed {
    if @is_convincing(old_index, new_index) { @pair_as_moved(old_index, new_index) }
  }
}

// A short line counts if the line above it or below it is alike in both editions too.
fn Pairing.is_convincing(self, old_index: Int, new_index: Int) -> Bool {
  @after[new_index].line.words().size >= convincing_word_count or [-1, 1].any(step => {
    @before.get(old_index + step) is some(neighbor)
      and @after.get(new_index + step)?.shape_id == neighbor.shape_id
  })
}
