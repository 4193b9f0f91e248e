import ./editions { editions }

// For each new line, gives the page and line of its partner, from 1, or a dash.
fn partners(old_text: Str, new_text: Str) -> Text {
  pairing = editions(old_text, new_text).paired()
  pairing.after
    .map(line => {
      index = line.partner else return "-"
      place = pairing.before[index].place
      "{place.page + 1}.{place.line + 1}"
    })
    .join(" ")
}

test "lines that stay, slide or spill find their partners" {
  expect partners("a;b;c", "a;B;c") == "1.1 - 1.3"
  expect partners("a;b;c|d;e", "new;a;b|c;d;e") == "- 1.1 1.2 1.3 2.1 2.2"
  expect partners("a;b;one two three four;1|head;c;d", "new;a;b;1|head;one two three four;c;d")
    == "- 1.1 1.2 1.4 2.1 1.3 2.2 2.3"
}

test "a line with other spacing or another font has no partner" {
  expect partners("one two three four", each("one two~ three four", "one /two three four")) == "-"
}

test "a brace that lands where another was still goes with its own listing" {
  expect partners(`a;};b;}`, `x;y;a;};b;}`) == "- - 1.1 1.2 1.3 1.4"
}

test "a short line isn't paired with a distant twin, unless its neighbor came along" {
  expect partners("it.;a;b;c;d", "A;a;b;c;D;it.") == "- 1.2 1.3 1.4 - -"
  expect partners("do;it.;a;b;c", "a;b;c;do;it.") == "1.3 1.4 1.5 1.1 1.2"
}

test "the lines of an unchanged page are paired where they stand" {
  expect partners("a;b;c|d", "a;b;c|a;b;c|d").starts_with("1.1 1.2 1.3 - - -")
}
