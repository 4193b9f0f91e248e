import ./editions { editions }

// Lists the kinds of tie that aren't empty, with their pages counted from 1.
fn ties_between(old_text: Str, new_text: Str) -> Text {
  ties = editions(old_text, new_text).changes().ties
  parts = [
    ("text", ties.text_pages.keys().sorted().map(page => "{page + 1}")),
    ("margin", ties.margin_pages.keys().sorted().map(page => "{page + 1}")),
    ("span", ties.spans.keys().sorted().map(((first, last)) => "{first + 1}-{last + 1}")),
    ("jump", ties.jumps.keys().sorted().map(((from, to)) => "{from + 1}>{to + 1}")),
  ]

  parts.filter(part => not part.1.is_empty()).map(part => "{part.0} {part.1.join(" ")}").join(", ")
}

test "text that goes to another page in order ties the two, as lines, words or a changed word" {
  expect ties_between("a;b;c|d", "a;b|c;d") == "text 1 2, span 1-2"
  expect ties_between("||a b", "a b") == "text 1 3, span 1-3"
  expect ties_between("a b|c", "a|b c") == "text 1 2, span 1-2"
  expect ties_between("a teh|b", "a|the b") == "text 1 2, span 1-2"
  expect ties_between("a;b;c;_p _q _r _s|d;e;f", "a;b;c|d;e;f;_p _q _r _s") == "text 1 2, span 1-2"
}

test "text that stays on its page ties nothing" {
  expect ties_between("a teh|b|c d;e|f", "a the|~b|c;d e|f") == "text 1 2 3"
}

test "a line that's out of order is a jump, even from a margin" {
  expect ties_between("x;a;b;c|d|y", "x|d|a;b;c;y") == "text 1 3, jump 1>3"
  expect ties_between("a;b;c;d;e", "d;e;a;b;c") == "text 1"
  expect ties_between("p q r s;;a;b|;;c;d|;;e;f", ";;a;b|;;c;d|p q r s;;e;f")
    == "text 1 3, jump 1>3"
}

test "a head or a page number that changes, slides or is respaced isn't text, while it recurs" {
  (head, ties) = each(
    ("Pumps and pipes 2", "margin 1 3"),
    ("~Pumps and pipes", "margin 1 3"),
    ("Pumps~ and pipes", "margin 1 3"),
    ("", "margin 1 3"),
    ("Pumps and pipe", "text 1, margin 3"),
  )
  expect ties_between(
    "Pumps and pipes;;a;b;;1|Pumps and pipes;;c;d;;2|Pumps and pipes;;e;f;;3",
    "{head};;a;b;;1|Pumps and pipes;;c;d;;2|Pumps and pipes;;e;f;;4",
  ) == ties
}

test "a head that goes to another page ties nothing" {
  (head, ties) =
    each(("p q r s", "margin 1 2"), ("p~ q r s", "margin 1 2"), ("p q r x", "text 2, margin 1"))
  expect ties_between("p q r s;;a;b|;;c;d|p q r s;;e;f", ";;a;b|{head};;c;d|p q r s;;e;f") == ties
}

test "a head that moves together with its page's text is still a head" {
  expect ties_between("Pumps;;a;b", "~Pumps;;~a;~b") == "text 1, margin 1"
}

test "heads and numbers that only one edition has are told from short paragraphs by recurring" {
  bare = ";;a;b|;;c;d|;;e;f"
  (furnished, ties) = each(
    ("Pumps;;a;b|Pumps;;c;d|Pumps;;e;f", "margin 1 2 3"),
    ("Pumps;;a;b|Valves;;c;d|Pumps;;e;f", "text 2, margin 1 3"),
    (";;a;b;;1|;;c;d;;2|;;e;f;;3", "margin 1 2 3"),
  )
  expect ties_between(bare, furnished) == ties and ties_between(furnished, bare) == ties
  expect ties_between(bare, ";;a;b;;So far|;;c;d|;;e;f;;The end") == "text 1 3"
  expect ties_between("a;b;;the end", "x;a;b;;the finish") == "text 1"
}

test "changed words that are partly in a head are text" {
  expect ties_between(";;teh a;b|;;c;d", "Pumps;;the a;b|Pumps;;c;d") == "text 1, margin 2"
}
