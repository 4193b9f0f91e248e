import ./editions { editions }

// Gives the stretches of pages that are tied together, counted from 1. They have to be the same
// when the correction is taken back.
fn spans(one: Str, other: Str) -> Text {
  [forward, back] = [(one, other), (other, one)].map(((old_text, new_text)) => {
    ties = editions(old_text, new_text).changes().ties
    ties.spans.keys().sorted().map(((first, last)) => "{first + 1}-{last + 1}").join(" ")
  }) else panic("there are two ways")

  expect forward == back
  forward
}

test "a correction runs over a page break, past heads, page numbers and blank pages" {
  expect spans("a|b", "a x|y b") == "1-2"
  expect spans("a p|q b", "a x|y b") == "1-2"
  expect spans("a||b", "a;x|y|z;b") == "1-2 2-3"
  expect spans("a||b", "a x||y b") == "1-3"
  expect spans("head;;a;b;;1|head;;c;d;;2", "head;;a;b x;;1|head;;y c;d;;2") == "1-2"
}

test "an unchanged word parts two corrections, even if its line is out of order" {
  expect spans("a b|c d", each("a x b|y c d", "a b x|c y d", "x a b|c d y")) == ""
  expect spans("a|b|c", "a x|b|y c") == ""
  expect spans("a;b;c|;;d;e;f;p q r s", "a;b;c;x|p q r s;y;d;e;f") == ""
}

test "heads and page numbers aren't part of a correction" {
  expect spans("one;;a;b;;1|one;;c;d;;2", "two;;a;b;;3|two;;y c;d;;4") == ""
  expect spans(";;a;b|;;c;d", "head;;a;b;;1|head;;y c;d;;2") == ""
}

test "a correction runs past a footnote, whatever became of that" {
  note = each("_see _the _book", "_see~ _the _book", "_see _a _book", "_see _the;_book", "")
  expect spans("a;b;c;;_see _the _book|d;e;f", "a;b;c;x;{note}|y d;e;f") == "1-2"
  expect spans("a;b;c;p;_see _the _book|d;e;f", "a;b;c;;{note}|y d;e;f") == "1-2"
}

test "small type may run on too, but not past an unchanged word" {
  expect spans("a;b;c|;d;e;f", "a;b;c;_x|_y;d;e;f") == "1-2"
  expect spans("a;b;c;_see _the _book|d;e;f", "a;b;c;_see _a _book|y d;e;f") == ""
  expect spans("a;b;c;_p|d;e;f;_q", "a;b;c;_x|d;e;f;_y") == ""
}

test "words that are replaced by pages further on are one correction" {
  expect spans("a b p", "a|b|y|z") == "1-2 1-3 3-4"
}

test "words that are replaced far off are one correction, even past a footnote that changed" {
  expect spans("h;;;_a _b _c;;1|h;;;;;2|h;;p;;;3", "h;;y;_a _x _c;;1|h;;;;;2") == "1-3"
  expect spans("h;;a b p;;;1|h;;;_a _b _c;;2", "h;;a;;;1|h;;b;_a _x _c;;2|h;;y;;;3") == "1-2 1-3"
}

test "a correction runs on into a title that's taken for a head, and past one that's unchanged" {
  expect spans("Oil;;a;b|Always open;;c;d", "Oil;;a;b x|Never open;;c;d") == "1-2"
  expect spans("Oil;;a;b|Open it;;c;d", "Oil;;a;b x|Open it;;y c;d") == "1-2"
  expect spans("Oil;;a;b|Open it;;c;d", "Oil;;a;b x|Open them;;c;d") == ""
}
