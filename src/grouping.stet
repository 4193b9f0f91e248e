// Groups the changed pages into disturbances. Pages are counted from 0.
import graph { UnionFind }
import ./ties { Ties }

// Each of the pages is in exactly one group, and the groups hold nothing else.
pub spec fn is_partition(groups: [List<Int>], pages: [Int]) -> Bool {
  (every page in pages {
    any group in groups { group.has(page) }
  })
    and (every group in groups {
      not group.is_empty() and every page in group { pages.has(page) }
    })
    and every at, one in groups {
      every other_at, other in groups {
        at == other_at or every page in one { not other.has(page) }
      }
    }
}

// Returns the pages of each disturbance. `changed_pages` are in ascending order, and so is each
// group.
pub fn find(changed_pages: [Int], ties: Ties) -> List<List<Int>> {
  claim is_partition(result, changed_pages)

  labels = labels_of(changed_pages, ties)
  changed_pages.group_by(page => labels[page]).values()
}

// Gives each page the label of its group. Text may have flowed through one that looks the same.
fn labels_of(changed_pages: [Int], ties: Ties) -> List<Int> {
  pages = Set.of(changed_pages).union(ties.text_pages).keys().sorted()
  joined(pages, ties).labels((pages.last() else -1) + 1)
}

// Spans may be long, and overlap by the thousand, so they're all followed in one pass.
fn joined(pages: [Int], ties: Ties) -> UnionFind {
  span_ends = furthest_ends(ties.spans)
  var sets = UnionFind.new(), start = 0, end = -1, first_margin_page: Int? = none
  for page in pages {
    if page <= end {
      _ = sets.union(start, page)
    } else if ties.text_pages.has(page) {
      start = page
    } else if first_margin_page is some(first) {
      _ = sets.union(first, page)
    } else {
      first_margin_page = page
    }

    if span_ends.get(page) is some(last) { end = max(end, last) }
  }

  for (from, to) in ties.jumps { _ = sets.union(from, to) }
  sets
}

// For each page that begins a span, gives the last page of the longest.
fn furthest_ends(spans: Set<(Int, Int)>) -> Map<Int, Int> {
  var ends = Map<Int, Int>()
  for (first, last) in spans { ends[first] = max(ends.get(first) else last, last) }
  ends
}
