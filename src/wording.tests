import ./pairing { pair_lines }
import ./sheets
import ./typesetter { resolved }

fn spelled(words: [PlacedWord]) -> Text { words.map(each => each.word.text()).join(" ") }

fn edits(old_text: Str, new_text: Str) -> Text {
  (before, after) = (resolved(old_text), resolved(new_text))
  paired = pair_lines(before, after, sheets.plan(before, after, 1).changed_pages)
  found = flow.follow(paired).passages.flat_map(passage => compare(paired, passage).edits)
  found.map(change => "{spelled(change.removed)}>{spelled(change.added)}").join(", ")
}

test "changed, added and removed words are found" {
  expect edits("see teh cat", "see the cat") == "teh>the"
  expect edits("a b c;d e f", "a x y b;c d f") == ">x y, e>"
  expect edits("", "a b") == ">a b"
}

test "other line breaks, page breaks and spacing change no word" {
  expect edits("a b c;d e", each("a b;c d e", "a~ b~ c;d e", "a b|c d e")) == ""
}

test "a word in another font, or off the baseline, is a changed word" {
  expect edits("a cat", "a /cat") == "cat>cat"
  expect edits("if x^2 is", "if x_2 is") == "x2>x2"
}

test "a word that jumps over an unchanged line is a change" {
  expect edits("do not;x;go on", "do;x;not go on") == "not>, >not"
}

test "a word that's only hyphenated anew hasn't changed" {
  forms = ["a comparison b", "a com-;parison b", "a compar-|ison b", "a com-;par-;ison b"]
  expect edits(forms[each(0..4)], forms[each(0..4)]) == ""
  expect edits("a well-known b", each("a well-;known b", "a well-kn-;own b")) == ""
}

test "a hyphen that's added or removed within a line is a change" {
  expect edits("I resign", "I re-sign") == "resign>re-sign"
  expect edits("I re-si-;gn", "I resign") == "re-si- gn>resign"
  expect edits("a -;b", "a b") == "->"
  expect edits("a pre- b", "a preb") == "pre- b>preb"
}

test "a broken word that changes is reported whole, unless one half is on an unchanged line" {
  expect edits("the con-;tent is", "the;context is") == "con- tent>context"
  expect edits("the con-;tent is", "the con-;text is") == "tent>text"
}

test "a word that ends in its own hyphen hasn't changed when a line comes to end there" {
  forms = [
    "both 32- and 64-bit",
    "both 32-;and 64-bit",
    "both 32-|and 64-;bit",
    "both 32- a-;nd 64-bit",
    "both 3-;2- and 64-bit",
    "both 3-;2-;and 64-bit",
  ]

  expect edits(forms[each(0..6)], forms[each(0..6)]) == ""
  expect edits("8-;and 16- and 32-bit", "8- and 16-;and 32-bit") == ""
  expect edits("pre- or prefix", "pre-;or pre-;fix") == ""
}

test "a word that ends in its own hyphen is told apart from the next, when one of them changes" {
  expect edits(each("32- and 64", "32-;and 64"), "32- or 64") == "and>or"
  expect edits("32- and 64", "32-;or 64") == "and>or"
  expect edits("32- and 64", "16- and 64") == "32->16-"
  expect edits("32- and 64", "32 and 64") == "32->32"
  expect edits("32- and 64", "and 64") == "32->"
  expect edits("8- 16- and 64", "8-;16-;or 64") == "and>or"
}

// What can stand between two letters, and each thing that the author may have typed there.
table Joint      | printed: Str | typed: Str {
  nothing        | ""           | ""
  space          | " "          | " "
  new_line       | ";"          | " "
  hyphen         | "-"          | "-"
  own_hyphen     | "- "         | "- "
  broken         | "-;"         | ",-,- "
  dash           | "--"         | "--"
  own_dash       | "-- "        | "-- "
  broken_dash    | "--;"        | "-,--,-- "
  soft_hyphen    | "\u{ad};"    | ""
  em_dash        | "—"          | "—"
  em_dash_space  | "— "         | "— "
  broken_em_dash | "—;"         | "—,— "
  en_dash        | "–"          | "–"
  broken_en_dash | "–;"         | "–,– "
  slash          | "\\"         | "/"
  slash_space    | "\\ "        | "/ "
  broken_slash   | "\\;"        | "/,/ "
}

fn may_be_alike(one: Joint, other: Joint) -> Bool {
  one.typed.split(',').any(typed => other.typed.split(',').has(typed))
}

type Joints = List<(Joint, Joint)> where it.size <= 4

fn expect_edits_only_if_retyped(joints: [(Joint, Joint)]) {
  // The new edition is kerned, so that no line is paired whole.
  var old_text = "ab", new_text = "a~b"
  for at, (was, now) in joints {
    old_text += "{was.printed}{at}x"
    new_text += "{now.printed}{at}~x"
  }

  expect edits(old_text, new_text).is_empty() == joints.all(((was, now)) => may_be_alike(was, now))
}

test "each way to join two letters is told from every other, unless it may have been typed alike" {
  expect_edits_only_if_retyped([(each(Joint.all), each(Joint.all))])
}

test "words have changed exactly when they can't have been typed alike" (joints: Joints) {
  expect_edits_only_if_retyped(joints)
  expect_edits_only_if_retyped(joints.filter(((was, now)) => may_be_alike(was, now)))
}

test "words flow past a footnote that has changed too" {
  expect edits("a;b c;_teh _note|d", "a;b;_the _note|c d") == "teh>the"
  expect edits("a;b compressor;_teh _note|d", "a;b com-;_the _note|pressor d") == "teh>the"
  expect edits("a;b;c d e f;_1 _note;;7|g", "a;b;;_2 _note;;7|c d e f;g") == "1>2"
}

test "small type that only ends a page in one edition is still compared word by word" {
  expect edits("a;b;_teh _quote|c", "x;a;b|_the _quote;c") == ">x, teh>the"
}

test "a word that jumps over an unchanged line of a footnote is a change" {
  expect edits("a;b;c;_do _not;_x;_go _on;;1", "a;b;c;_do;_x;_not _go _on;;1") == "not>, >not"
  expect edits("a;b;c;_to _32-;_x;_or _64;;1", "a;b;c;_to _32- _or;_x;_64;;1") == "or>, >or"
}

// An accent stands beside a letter, or is over it, though not always at its very edge.
table Offset | printed: Str {
  beside     | "´~~~~~"
  far_left   | "<<´~~"
  left       | "<´~"
  flush      | "´"
  right      | "~´<"
  far_right  | "~~´<<"
}

fn accented(at: Int, offset: Offset) -> Text { "{"pais"[..at]}{offset.printed}{"pais"[at..]}" }

test "a word has changed if its accent goes with another letter, and not if it only reflows" {
  (old_at, old_offset) = (each(0..4), each(Offset.all))
  (new_at, new_offset) = (each(0..4), each(Offset.all))
  found = edits("el {accented(old_at, old_offset)} es", "el;{accented(new_at, new_offset)} es")
  if old_at != new_at or (old_offset is :beside) != (new_offset is :beside) {
    expect not found.is_empty()
  } else if old_offset == new_offset {
    expect found.is_empty()
  }
}

test "no word changes with the symbols and scripts that share its line" {
  words: List<Text> = ["a", "$", "x^22", "sum", "$y_i", "(1)"]
  forms = [each(1..6), each(1..6)].map(cut => "{words[..cut].join(" ")};;{words[cut..].join(" ")}")
  expect edits("top;{forms[0]};end", "top;{forms[1]};end") == ""
}
