import ./editions { editions }

// Gives the pages of each disturbance, counted from 1.
fn grouped(old_text: Str, new_text: Str) -> Text {
  both = editions(old_text, new_text)
  groups = find(both.plan.changed_pages, both.changes().ties)
  "{groups.map(pages => pages.map(page => page + 1))}"
}

test "pages that pass text on are one disturbance, and their neighbors aren't in it" {
  expect grouped("a teh b|c;d|e;f|g|h teh", "a the b|c|d;e|f;g|h the") == "[[1], [2, 3, 4], [5]]"
  expect grouped("a|b;c|d|e;f", "a;b|c|d;e|f") == "[[1, 2], [3, 4]]"
  expect grouped("a|b", "a|b") == "[]"
}

test "text that passes over pages joins those of them that changed" {
  expect grouped("one;;a;b;c|one|one|one;;d;e", "one;;a;b|two|one|one;;c;d;e") == "[[1, 2, 4]]"
}

test "text that flows through a page that looks the same joins the pages on each side" {
  expect grouped("a;p q|p q|b", "a|p q|p q;b") == "[[1, 3]]"
  expect grouped("a|p q|b|p q|c", "x|y|a|p q|b|p q|c") == "[[1, 2, 3, 5, 6, 7]]"
}

test "lines that are out of order don't join the pages that they pass" {
  expect grouped("x;p q r s|a teh;b|y", "x|a the;b|y;p q r s") == "[[1, 3], [2]]"
}

test "pages with only another head are one disturbance, unless text went past them" {
  expect grouped(
    "one;;a;b|one;;c;d;e|one|one;;f;g|one;;h teh;i|one;;j;k",
    "two;;a;b|two;;c;d|two|two;;e;f;g|two;;h the;i|two;;j;k",
  ) == "[[1, 6], [2, 3, 4], [5]]"
}

type PageIndex = Int where 0 <= it <= 11

type Event =
  | in_order(PageIndex, PageIndex)
  | out_of_order(PageIndex, PageIndex)
  | corrected(PageIndex)
  | head(PageIndex, PageIndex)

// Follows the four rules one by one, and then merges the groups that share a page.
fn by_the_rules(changed: [Int], events: [Event]) -> List<List<Int>> {
  var groups = List<List<Int>>()
  for event in events {
    match event {
      :in_order(from, to) =>
        groups.push(changed.filter(page => min(from, to) <= page <= max(from, to)))
      :out_of_order(from, to) => groups.push([from, to])
      :corrected(page) => groups.push([page])
      :head(_, _) => {}
    }
  }

  remaining = changed.filter(page => not groups.any(group => group.has(page)))
  var merged = List<Set<Int>>()
  for group in groups + [remaining] {
    var whole = Set.of(group)
    for other in merged {
      if group.any(page => other.has(page)) { whole.add_all(other) }
    }

    merged.retain(other => not other.has_any(whole))
    if not whole.is_empty() { merged.push(whole) }
  }

  merged.map(pages => pages.keys().sorted()).sorted()
}

test "the groups are those of the four rules, whatever happened in the book" (drawn: List<Event>) {
  for count in 0..=min(drawn.size, 8) {
    events = drawn.first_items(count)
    var ties = Ties {}
    for event in events {
      match event {
        :in_order(from, to) => ties.add(from, to, is_head_or_number: false)
        :out_of_order(from, to) => ties.add_jump(from, to)
        :corrected(page) => ties.add(page, page, is_head_or_number: false)
        :head(from, to) => ties.add(from, to, is_head_or_number: true)
      }
    }

    changed = ties.text_pages.union(ties.margin_pages).keys().sorted()
    expect find(changed, ties) == by_the_rules(changed, events)
  }
}
