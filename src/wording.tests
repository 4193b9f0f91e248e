import ./editions { editions }

fn spelled(words: [PlacedWord]) -> Text { words.map(each => each.word.text()).join(" ") }

fn edits(old_text: Str, new_text: Str) -> Text {
  paired = editions(old_text, new_text).paired()
  found = flow.follow(paired).passages.flat_map(passage => compare(paired, passage).edits)
  found.map(change => "{spelled(change.removed)}>{spelled(change.added)}").join(", ")
}

test "changed, added and removed words are found" {
  expect edits("see teh cat", "see the cat") == "teh>the"
  expect edits("a b c;d e f", "a x y b;c d f") == ">x y, e>"
  expect edits("", "a b") == ">a b"
}

test "a paragraph that's added or cut is quoted whole, though it begins or ends as its neighbor" {
  (short, long) = each(
    ("go on now;the end is near", "go on;now;the oil;the end is;near"),
    ("go on now;the end is near", "go on;now;oil it now;the end is;near"),
  )
  added = long.split(';').get(2) else panic("it has five lines")
  expect edits(short, long) == ">{added}" and edits(long, short) == "{added}>"
}

test "other line breaks, page breaks and spacing change no word" {
  expect edits("a b c;d e", each("a b;c d e", "a~ b~ c;d e", "a b|c d e")) == ""
}

test "a word in another font, or off the baseline, is a changed word" {
  expect edits("a cat", "a /cat") == "cat>cat"
  expect edits("if x^2 is", "if x_2 is") == "x2>x2"
}

test "a word that jumps over an unchanged line is a change" {
  expect edits("do not;x;go on", "do;x;not go on") == "not>, >not"
}

test "a word that's only hyphenated anew hasn't changed" {
  forms = ["a comparison b", "a com-;parison b", "a compar-|ison b", "a com-;par-;ison b"]
  expect edits(forms[each(0..4)], forms[each(0..4)]) == ""
  expect edits("a well-known b", each("a well-;known b", "a well-kn-;own b")) == ""
}

test "a hyphen that's added or removed within a line is a change" {
  expect edits("I resign", "I re-sign") == "resign>re-sign"
  expect edits("I re-si-;gn", "I resign") == "re-si- gn>resign"
  expect edits("a -;b", "a b") == "->"
  expect edits("a pre- b", "a preb") == "pre- b>preb"
}

test "a broken word that changes is reported whole, unless one half is on an unchanged line" {
  expect edits("the con-;tent is", "the;context is") == "con- tent>context"
  expect edits("the con-;tent is", "the con-;text is") == "tent>text"
}

test "a word that ends in its own hyphen hasn't changed when a line comes to end there" {
  forms = [
    "both 32- and 64-bit",
    "both 32-;and 64-bit",
    "both 32-|and 64-;bit",
    "both 32- a-;nd 64-bit",
    "both 3\u{ad};2- and 64-bit",
    "both 3\u{ad};2-;and 64-bit",
  ]

  expect edits(forms[each(0..6)], forms[each(0..6)]) == ""
  expect edits("8-;and 16- and 32-bit", "8- and 16-;and 32-bit") == ""
  expect edits("pre- or prefix", "pre-;or pre-;fix") == ""
}

test "a word that ends in its own hyphen is told apart from the next, when one of them changes" {
  expect edits(each("32- and 64", "32-;and 64"), "32- or 64") == "and>or"
  expect edits("32- and 64", "32-;or 64") == "and>or"
  expect edits("32- and 64", "16- and 64") == "32->16-"
  expect edits("32- and 64", "32 and 64") == "32->32"
  expect edits("32- and 64", "and 64") == "32->"
  expect edits("8- 16- and 64", "8-;16-;or 64") == "and>or"
}

// What can stand inside a word or between two, and each thing that the author may have typed there.
table Joint      | printed: Str | typed: Str {
  nothing        | ""           | ""
  space          | " "          | " "
  new_line       | ";"          | " "
  hyphen         | "-"          | "-"
  own_hyphen     | "- "         | "- "
  broken         | "-;"         | "-,- "
  u2010          | "\u{2010}"   | "\u{2010}"
  broken_u2010   | "\u{2010};"  | "\u{2010},\u{2010} "
  dash           | "--"         | "--"
  own_dash       | "-- "        | "-- "
  broken_dash    | "--;"        | "--,-- "
  soft_hyphen    | "\u{ad};"    | ""
  em_dash        | "—"          | "—"
  em_dash_space  | "— "         | "— "
  broken_em_dash | "—;"         | "—,— "
  en_dash        | "–"          | "–"
  broken_en_dash | "–;"         | "–,– "
  slash          | "\\"         | "/"
  slash_space    | "\\ "        | "/ "
  broken_slash   | "\\;"        | "/,/ "
}

// What can stand on either side of a joint. Five `<` go back over a letter.
table Side        | printed: Str    | is_letter: Bool {
  letter          | "a"             | true
  capital         | "M"             | true
  cyrillic        | "ж"             | true
  precomposed     | "é"             | true
  accent_first    | "<´~e"          | true
  accent_last     | "~´<e"          | true
  caron           | "c<<<<<ˇ"       | true
  combining       | "e<<<<<\u{301}" | true
  typewritten     | "e<<<<<'"       | true
  stroked         | "o<<<<<\\"      | true
  vowel_first     | "\u{93f}ह"      | true
  vowel_last      | "ह\u{93f}"      | true
  digit           | "8"             | false
  arabic_digit    | "٣"             | false
  squared         | "²"             | false
  equals          | "="             | false
  euro            | "€"             | false
  bracket         | ")"             | false
  apostrophe      | "'"             | false
  lone_accent     | "´~~~~~"        | false
  lone_caron      | "ˇ"             | false
  accented_digit  | "´8"            | false
  accented_sign   | "=<<<<<ˇ"       | false
  digit_on_letter | "i<<<<<2"       | false
  kerned_stop     | "Y<<<."         | false
  sign_on_letter  | "i<<<<<+"       | false
}

// A joint as each edition has it, and what's around it in both.
data Seam { left: Side, was: Joint, now: Joint, right: Side }

fn Seam.readings(self, joint: Joint) -> List<Text> {
  var typed = joint.typed.split(',').map(text => copy text)
  if joint is :broken | :broken_u2010 and @left.is_letter and @right.is_letter { typed.push("") }
  typed
}

fn Seam.may_be_alike(self) -> Bool { @readings(@was).any(typed => @readings(@now).has(typed)) }

type Seams = List<Seam> where it.size <= 4

fn expect_edits_only_if_retyped(seams: [Seam]) {
  // The new edition is kerned, so that no line is paired whole.
  var old_text = "ab", new_text = "a~b"
  for at, seam in seams {
    old_text += "{seam.left.printed}{seam.was.printed}{seam.right.printed}x{at}x"
    new_text += "{seam.left.printed}{seam.now.printed}{seam.right.printed}x{at}~x"
  }

  expect edits(old_text, new_text).is_empty() == seams.all(seam => seam.may_be_alike())
}

test "each joint is told from every other, unless it may have been typed alike" {
  right = each(Side.letter, Side.digit)
  expect_edits_only_if_retyped([
    Seam { left: :letter, was: each(Joint.all), now: each(Joint.all), right },
  ])
}

test "only a soft hyphen, or one between two letters, can come or go unreported" {
  (left, right) = (each(Side.all), each(Side.all))
  broken = each(Joint.broken, Joint.broken_u2010, Joint.soft_hyphen)
  expect_edits_only_if_retyped([Seam { left, was: :nothing, now: broken, right }])
  expect_edits_only_if_retyped([Seam { left, was: broken, now: :nothing, right }])
}

test "words have changed exactly when they can't have been typed alike" (seams: Seams) {
  expect_edits_only_if_retyped(seams)
  expect_edits_only_if_retyped(seams.filter(seam => seam.may_be_alike()))
}

test "words flow past a footnote that has changed too" {
  expect edits("a;b c;_teh _note|d", "a;b;_the _note|c d") == "teh>the"
  expect edits("a;b compressor;_teh _note|d", "a;b com-;_the _note|pressor d") == "teh>the"
  expect edits("a;b;c d e f;_1 _note;;7|g", "a;b;;_2 _note;;7|c d e f;g") == "1>2"
}

test "small type that only ends a page in one edition is still compared word by word" {
  expect edits("a;b;_teh _quote|c", "x;a;b|_the _quote;c") == ">x, teh>the"
}

test "a word that jumps over an unchanged line of a footnote is a change" {
  expect edits("a;b;c;_do _not;_x;_go _on;;1", "a;b;c;_do;_x;_not _go _on;;1") == "not>, >not"
  expect edits("a;b;c;_to _32-;_x;_or _64;;1", "a;b;c;_to _32- _or;_x;_64;;1") == "or>, >or"
}

// An accent stands beside a letter, or is over it, though not always at its very edge.
table Offset | printed: Str {
  beside     | "´~~~~~"
  far_left   | "<<´~~"
  left       | "<´~"
  flush      | "´"
  right      | "~´<"
  far_right  | "~~´<<"
}

fn accented(at: Int, offset: Offset) -> Text { "{"pais"[..at]}{offset.printed}{"pais"[at..]}" }

test "a word has changed if its accent goes with another letter, and not if it only reflows" {
  (old_at, old_offset) = (each(0..4), each(Offset.all))
  (new_at, new_offset) = (each(0..4), each(Offset.all))
  found = edits("el {accented(old_at, old_offset)} es", "el;{accented(new_at, new_offset)} es")
  if old_at != new_at or (old_offset is :beside) != (new_offset is :beside) {
    expect not found.is_empty()
  } else if old_offset == new_offset {
    expect found.is_empty()
  }
}

test "no word changes with the symbols and scripts that share its line" {
  words: List<Text> = ["a", "$", "x^22", "sum", "$y_i", "(1)"]
  forms = [each(1..6), each(1..6)].map(cut => "{words[..cut].join(" ")};;{words[cut..].join(" ")}")
  expect edits("top;{forms[0]};end", "top;{forms[1]};end") == ""
}
