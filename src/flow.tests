import ./pairing { pair_lines }
import ./sheets
import ./typesetter { resolved }

fn flow_of(old_text: Str, new_text: Str) -> Flow {
  (before, after) = (resolved(old_text), resolved(new_text))
  follow(pair_lines(before, after, sheets.plan(before, after, 1).changed_pages))
}

fn passages(old_text: Str, new_text: Str) -> Text {
  flow_of(old_text, new_text).passages.map(passage => "{passage.before}>{passage.after}").join(" ")
}

test "a line that stays or slides separates two passages" {
  expect passages("a;b;c", "a;b;c") == ""
  expect passages("a;b;c", "A;b;C") == "[0]>[0] [2]>[2]"
  expect passages("a;b;c;d", "x;a;b;c") == "[]>[0] [3]>[]"
}

test "a passage runs on past a footnote, a page number and a running head" {
  expect passages("a;b;c d;_note;;1|head;;e;f", "a;b;c;_note;;1|head;;d e;f") == "[2, 6]>[2, 6]"
}

test "lines that were swapped are out of order, and lines that spilled aren't" {
  swapped = flow_of("a;b;c;d;e", "d;e;a;b;c")
  expect swapped.pairs.map(pair => pair.is_in_order) == [false, false, true, true, true]
  spilled = flow_of("a;b;c;d;;1|head;;e;f", "x;y;a;b;;1|head;;c;d;e;f")
  expect spilled.pairs.size == 6 and spilled.pairs.all(pair => pair.is_in_order)
}
