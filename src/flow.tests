import ./editions { editions }

fn flow_of(old_text: Str, new_text: Str) -> Flow { follow(editions(old_text, new_text).paired()) }

fn passages(old_text: Str, new_text: Str) -> Text {
  flow_of(old_text, new_text).passages.map(passage => "{passage.before}>{passage.after}").join(" ")
}

test "a line that stays or slides separates two passages" {
  expect passages("a;b;c", "a;b;c") == ""
  expect passages("a;b;c", "A;b;C") == "[0]>[0] [2]>[2]"
  expect passages("a;b;c;d", "x;a;b;c") == "[]>[0] [3]>[]"
}

test "a passage runs on past a footnote, a page number and a running head" {
  expect passages("head;;a;b;c d;_note;;1|head;;e;f", "head;;a;b;c;_note;;1|head;;d e;f")
    == "[3, 7]>[3, 7]"
}

test "lines that were swapped are out of order, and lines that spilled aren't" {
  swapped = flow_of("a;b;c;d;e", "d;e;a;b;c")
  expect swapped.pairs.map(pair => pair.is_in_order) == [false, false, true, true, true]
  spilled = flow_of("head;;a;b;c;d;;1|head;;e;f", "head;;x;y;a;b;;1|head;;c;d;e;f")
  expect spilled.pairs.size == 9 and spilled.pairs.all(pair => pair.is_in_order)
}

test "a running head that changed is a passage of its own, and doesn't interrupt the body" {
  expect passages("one;;a;b c|two;;d;e", "one;;a;b|one;;c d;e") == "[3]>[3] [2, 4]>[2, 4]"
}

test "a footnote may pass the body, but not another footnote" {
  follows = flow_of("a;b;c;_one _two _three _four|d;e;f", "x;a;b|c;d;e;f;_one _two _three _four")
  expect follows.pairs.size == 7 and follows.pairs.all(pair => pair.is_in_order)
  swapped = flow_of("a;b;c;_p _q _r _s;_w _x _y _z;;1", "a;b;c;_w _x _y _z;_p _q _r _s;;1")
  expect swapped.pairs.count(pair => not pair.is_in_order) == 1
}

test "heads and page numbers that only one edition has don't interrupt the body" {
  expect passages("head;;a;b c;;1", "head;;a;b;;1|head;;c;;;2") == "[2]>[2, 5] []>[4, 6]"

  // A chapter's first page has no head, and here it comes a page later.
  expect passages("one;;a;b c|;;d;e", "one;;a;b|one;;c|;;d;e") == "[2]>[2, 4] []>[3]"
}

test "text flows past a page number that goes along with its page" {
  follows = flow_of("a b;c;d;e;;p 1 of 2|f;g;h", "||a;b;c;d;;p 1 of 2|e;f;g;h")
  expect follows.pairs.all(pair => pair.is_in_order)
  expect follows.passages
    == [Passage { before: [0], after: [0, 1] }, Passage { before: [3], after: [5] }]
}
