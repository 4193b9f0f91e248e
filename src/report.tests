import ./editions { editions }

// Returns the report's lines, without their indents.
fn explained(old_text: Str, new_text: Str) -> List<Text> {
  both = editions(old_text, new_text)
  text = details(both.plan, both.changes())
  text.lines().filter(line => not line.is_empty()).map(line => copy line.trim())
}

test "a correction is told apart from the lines that it pushes along" {
  expect explained(
    "head;;teh cat;b;c;d;;1|head;;e;f;;;2|z",
    "head;;the cat;sat;b;c;;1|head;;d;e;f;;2|z",
  )
    == [
      "Page 1: words changed",
      `line 2: "teh" became "the"`,
      `line 3: added "sat"`,
      "lines 4-5 slid down 12",
      "old line 5 spilled onto page 2",
      "Page 2: text only moved",
      "line 2 came from page 1",
      "lines 3-4 slid down 12",
    ]
}

test "a paragraph that reflows over a page break" {
  expect explained("head;;a very long;b c;;1|head;;d e", "head;;a long b;c d;;1|head;;e") == [
    "Page 1: words changed",
    `old line 2: removed "very"`,
    "lines 2-3 reflowed",
    "Page 2: text only moved",
    "line 2 reflowed",
    "1 word moved back to page 1",
  ]
}

test "a word that changes as it moves is reported on both pages" {
  expect explained("a teh|b", "a|the b") == [
    "Page 1: words changed",
    `old line 1: "teh" became "the", now on page 2`,
    "line 1 reflowed",
    "Page 2: words changed",
    `line 1: "teh" became "the", from page 1`,
  ]
}

test "a word that's only set differently says how" {
  expect explained("a cat", "a /cat")[1] == `line 1: "cat" went from Roman 10 to Italic 10`
  expect explained("x^2", "x_2")[1] == `line 1: "x2" has letters raised, lowered or in another font`
}

test "a long phrase is quoted by its ends" {
  expect explained("", "a b c d e f g;h i j k l m")[1]
    == `lines 1-2: added "a b c d e f ... h i j k l m" (13 words)`
}

test "lines that changed order are never said to have only moved" {
  expect explained("a;b;c;d;e", "d;e;a;b;c") == [
    "Page 1: lines changed order",
    "lines 1-2 slid up 36, out of order",
    "lines 3-5 slid down 24",
  ]
}

test "a line that moves by one unit, or onto a far page" {
  expect explained("a b", "~a b") == ["Page 1: text only moved", "line 1 slid right 1"]
  expect explained("~a b", ";a b")[1] == "line 1 slid down 12 and left 1"
  expect explained("a b", "||a b") == [
    "Page 1: text only moved",
    "old line 1 moved on to page 3",
    "Page 3: text only moved",
    "line 1 came from page 1",
  ]
}

table Piece | text: Str {
  letter    | "a"
  other     | "b"
  hyphen    | "-"
  space     | " "
  nudge     | "~"
  italic    | "/"
  raised    | "^"
  line      | ";"
  page      | "|"
}

test "every changed page is explained, and no other" (before: List<Piece>, after: List<Piece>) {
  old_text = before.map(piece => piece.text).join("")
  new_text = after.map(piece => piece.text).join("")
  changed = editions(old_text, new_text).plan.changed_pages
  lines = explained(old_text, new_text)
  headings = lines.filter(line => line.starts_with("Page ")).map(line => copy line.cut(':').0)
  expect headings == changed.map(page => "Page {page + 1}")
  expect lines.size >= 2 * changed.size
}

test "a line that jumps over the only other line has changed order" {
  expect explained("one two three four;b", ";b;one two three four")[0]
    == "Page 1: lines changed order"
}

test "a word may be broken over onto a page that only one edition has" {
  short = "Pumps;;a;the compressor;;1"
  long = "Pumps;;a;the com-;;1|Pumps;;pressor;;;2"
  expect explained(short, long) == [
    "Page 1: text only moved",
    "line 3 reflowed",
    "1 word spilled onto page 2",
    "Page 2: words changed",
    `line 1: added "Pumps"`,
    "line 2 reflowed",
    `line 3: added "2"`,
  ]

  expect explained(long, short) == [
    "Page 1: text only moved",
    "line 3 reflowed",
    "Page 2: words changed",
    `old line 1: removed "Pumps"`,
    `old line 3: removed "2"`,
    "1 word moved back to page 1",
  ]
}

test "a word that's cut isn't said to have moved into a new page's head or number" {
  expect explained("Pumps;;a;see figure 2;;1", "Pumps;;a;see;;1|Pumps;;figure;;;2")
    .has(`old line 3: removed "2"`)
  expect explained("Pumps;;a;Pumps;leak;;1", "Pumps;;x;y;a;;1|Pumps;;leak;;;;2")
    .has(`old line 3: removed "Pumps"`)
}

test "a last paragraph that only one edition sets apart is still compared as text" {
  expect explained("a;b;;the end", "a;b;;the;end")
    == ["Page 1: text only moved", "lines 3-4 reflowed"]
}

test "a line that now ends at a word's own hyphen has only reflowed" {
  expect explained("both 32- and 64-bit", "both 32-;and 64-bit")
    == ["Page 1: text only moved", "lines 1-2 reflowed"]
}

test "lines that jump over an unchanged page have changed order" {
  expect explained("x;a;b;c|d|y", "x|d|a;b;c;y") == [
    "Page 1: lines changed order",
    "old lines 2-4 moved on to page 3, out of order",
    "Page 3: lines changed order",
    "lines 1-3 came from page 1, out of order",
    "line 4 slid down 36",
  ]
}

test "a line that stays while more lines jump over it is the one that's out of order" {
  expect explained("a;b;c;x", ";;;x;a;b;c")
    == ["Page 1: lines changed order", "line 1 stayed, out of order", "lines 2-4 slid down 48"]
}

test "an accent that moves to the next letter changes its word" {
  // A centered accent starts after a wide letter's left edge, and before a narrow one's.
  expect explained("p~´<ais", "pa<´~is")
    == ["Page 1: words changed", `line 1: "pa´is" has an accent or an overstrike moved`]
}

test "chapter titles that were swapped haven't only moved, even if their pages have" {
  (choose, drain) = ("*how *to *choose *one", "*how *to *drain *one")
  report = explained(
    ";;{choose};;a;b|c;d;e;f;g;h|;;{drain};;i;j|k;l;m;n;o;p",
    "|;;{drain};;a;b|c;d;e;f;g;h|;;{choose};;i;j|k;l;m;n;o;p",
  )
  expect report.has("Page 2: lines changed order") and report.has("Page 4: lines changed order")
}

test "a chapter's title isn't said to have changed when it takes the page of another" {
  report = explained(
    ";;*Pumps;;a;b|c;d;e;f;g;h|;;*Winter;;i;j|k;l;m;n;o;p",
    "||;;*Pumps;;a;b|c;d;e;f;g;h|;;*Winter;;i;j|k;l;m;n;o;p",
  )
  expect report.has("Page 3: text only moved")
}

test "small type that jumps over whole pages has changed order" {
  command = "_rm _-r _old _files"
  report = explained("a;b;c;{command}|d;e;f|g;h;i", "a;b;c|d;e;f|g;h;i;{command}")
  expect report.has("Page 1: lines changed order") and report.has("Page 3: lines changed order")
}

test "a phrase that's repeated doesn't make text that only reflows look changed" {
  expect explained(
    "first;turn off the power;then drain it and turn;off the power",
    "first turn off;the power then;drain it and;turn off the power",
  ) == ["Page 1: text only moved", "lines 1-4 reflowed"]
}

test "rows that stay among others just like them aren't said to have reflowed" {
  expect explained("a;0 0 0;0 0 0;0 0 0;b", "A;0 1 0;0 0 0;0 0 0;B")
    .all(line => not line.contains("reflowed"))
}

test "lines that spill in a double-spaced book have only moved" {
  expect explained("a;;b;;c;;d;;e|f;;g;;h;;i", "x;;a;;b;;c;;d|e;;f;;g;;h;;i") == [
    "Page 1: words changed",
    `line 1: added "x"`,
    "lines 2-5 slid down 24",
    "old line 5 spilled onto page 2",
    "Page 2: text only moved",
    "line 1 came from page 1",
    "lines 2-5 slid down 24",
  ]
}

test "text flows past footnotes that fill most of their page" {
  notes = "_p;_q;_r;_s"
  expect explained("a;b c;{notes}|d;e;f;g", "a;b;{notes}|c d;e;f;g") == [
    "Page 1: text only moved",
    "line 2 reflowed",
    "1 word spilled onto page 2",
    "Page 2: text only moved",
    "line 1 reflowed",
  ]
}

test "a line that now ends at a dash has only reflowed" {
  expect explained("the pump—a big one", "the pump—;a big one")
    == ["Page 1: text only moved", "lines 1-2 reflowed"]
}

test "words that leave a line with a large symbol have only reflowed" {
  expect explained("take $ sum over;all rows", "take $;sum over all rows")
    == ["Page 1: text only moved", "lines 1-2 reflowed"]
}

test "footnotes of one line haven't changed when each goes on to the next page" {
  (one, two) = ("_1 _See _the _manual", "_2 _Ask _a _plumber")
  report = explained("a;b;c;;{one}|d;e;f;;{two}|g;h", ";a;b|c;d;e;;{one}|f;g;h;;{two}")
  expect report.filter(line => line.starts_with("Page "))
    == ["Page 1: text only moved", "Page 2: text only moved", "Page 3: text only moved"]
}

test "a hyphen beside a digit or a sign is the author's, even at the end of a line" {
  expect explained("use 1020;bolts", "use 10-;20 bolts")
    == ["Page 1: words changed", `lines 1-2: "1020" became "10- 20"`]
  expect explained("fit the M-;8 bolts", "fit the M8;bolts")
    == ["Page 1: words changed", `line 1: "M- 8" became "M8"`, "line 2 reflowed"]
  expect explained("set x=y;now", "set x=-;y now")
    == ["Page 1: words changed", `lines 1-2: "x=y" became "x=- y"`]
}

test "a line that now ends inside a range, or between two letters, has only reflowed" {
  expect explained("use 10-20;and resign;now", "use 10-;20 and re-;sign now")
    == ["Page 1: text only moved", "lines 1-3 reflowed"]
}

test "an exponent that's raised by half its line's size belongs to its letter" {
  expect explained(";E = m^↑2 c", ";E = m c^↑2")
    == ["Page 1: words changed", `line 1: "m2 c" became "m c2"`]
}

test "a footnote's mark that's raised that far reflows with its word" {
  expect explained(
    ";the pump moves water^↑1;up to the tank",
    ";the pump moves;water^↑1 up to the tank",
  ) == ["Page 1: text only moved", "lines 1-2 reflowed"]
}

// Returns the lines that `costs` prints above its summary, without their indents.
fn costed(old_text: Str, new_text: Str) -> List<Text> {
  both = editions(old_text, new_text)
  disturbances(both.disturbances(), both.changes()).lines().map(line => copy line.trim())
}

test "a disturbance lists its corrections by page and line, whatever their kind" {
  expect costed("a;b;c;d;e;teh|f;cut g;h", "d;e;a;b;c|the;f;g;h") == [
    "Disturbance 1 (pages 1-2) needs 2 sheets, 2 for it alone",
    "page 1, lines 1-2 slid up 36, out of order",
    `page 2, line 1: "teh" became "the", from page 1`,
    `page 2, old line 2: removed "cut"`,
    "",
  ]
}

test "a head that's out of order is a correction, and isn't summed up as well" {
  expect costed("p q r s;;a;b|;;c;d|;;e;f", ";;a;b|;;c;d|p q r s;;e;f") == [
    "Disturbance 1 (pages 1, 3) needs 2 sheets, 2 for it alone",
    "page 3, line 1 came from page 1, out of order",
    "",
  ]
}

test "in any layout, a page whose words changed has its corrections listed, or differs in a margin" (
  before: List<Piece>,
  after: List<Piece>,
) {
  old_text = before.map(piece => piece.text).join("")
  new_text = after.map(piece => piece.text).join("")
  ties = editions(old_text, new_text).changes().ties
  items = costed(old_text, new_text)

  var page = 0
  for line in explained(old_text, new_text) {
    if line.strip_prefix("Page ")?.cut(':').0.to_int() is some(number) { page = number }
    is_listed = items.has("page {page}, {line}")
    if line.ends_with("out of order") {
      expect is_listed != line.starts_with("old line")
    } else if line.contains("\"") and not line.contains(", now on page") {
      expect is_listed or ties.margin_pages.has(page - 1)
    } else {
      expect not is_listed
    }
  }
}

// What a page may have on each of its baselines. `wording` is that without its digits.
table Row     | text: Str     | wording: Str {
  gap         | ""            | ""
  another_gap | ""            | ""
  head        | "Pumps 1"     | "Pumps"
  next_head   | "Pumps 2"     | "Pumps"
  number      | "7"           | ""
  dose        | "give 5 mg"   | "give mg"
  larger_dose | "give 50 mg"  | "give mg"
  always      | "Always open" | "Always open"
  never       | "Never open"  | "Never open"
}

type Rows = [Row; 6]
type Leaves = List<Rows> where 1 <= it.size <= 4

fn set_rows(book: [Rows]) -> Text {
  book.map(rows => rows.map(row => row.text).join(";")).join("|")
}

// Whether each of the phrase's lines is also on that baseline of another page, in either edition.
fn recurs_in(phrase: Phrase, ours: [Rows], theirs: [Rows]) -> Bool {
  Place { page, line } = phrase.place
  inked = [0, 1, 2, 3, 4, 5].filter(at => not ours[page][at].text.is_empty())
  inked[line..line + phrase.line_count].all(at => [0, 1, 2, 3].any(other => {
    other != page and [ours.get(other), theirs.get(other)].any(found => {
      found is some(rows) and rows[at].text != "" and rows[at].wording == ours[page][at].wording
    })
  }))
}

test "costs lists every changed word, unless each line that holds it recurs" (
  before: Leaves,
  edits: List<(u8, u8, Row)>,
) {
  var after: List<Rows> = copy before
  for (page, at, row) in edits.first_items(4) { after[Int(page) % after.size][at % 6] = row }
  found = editions(set_rows(before), set_rows(after)).changes()
  items = costed(set_rows(before), set_rows(after))

  for change in found.words {
    recurs = match change {
      :removed(was) => recurs_in(was, before, after)
      :added(now) => recurs_in(now, after, before)
      :replaced(was, now) => recurs_in(was, before, after) and recurs_in(now, after, before)
    }

    expect recurs
      or word_notes(change).any(note => items.has("page {note.place.page + 1}, {note.text}"))
  }
}

test "a notice that's corrected is listed, though it leaves or reaches a page that looks the same" {
  (short, long) = ("a;b|left blank|c;d|left bare|e", "x|y|a;b|left bare|c;d|left bare|e")
  expect costed(short, long).has(`page 2, old line 1: "blank" became "bare", now on page 4`)
  expect costed(long, short).has(`page 2, line 1: "bare" became "blank", from page 4`)
}

test "a notice that's all that was added is reported, even if it lands where another was" {
  expect explained("a|left blank|b", "|left blank|a|left blank|b").has(`line 1: added "left blank"`)
}

test "lines that jump over a repeated page that looks the same have changed order" {
  expect explained("x;a;b;c|d|y|d", "x|d|a;b;c;y|d")[0] == "Page 1: lines changed order"
}

test "a word that's added is reported, even if it lands on a page that looks the same" {
  report = explained("an the|the the|a the|the the", "an the a|the the|the a|the the|the")
  expect report.has(`line 1: added "a"`) and report.has(`line 1: added "the"`)
}

test "an added chapter's own notice isn't reported if it lands where another was" {
  items = costed("a;b|left blank|c;d|left blank", "x;y|left blank|a;b|left blank|c;d|left blank")
  expect items.filter(item => item.starts_with("page ")) == [`page 1, lines 1-2: added "x y"`]
}
