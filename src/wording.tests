import ./pairing { pair_lines }
import ./sheets
import ./typesetter { resolved }

fn spelled(words: [PlacedWord]) -> Text { words.map(each => each.word.text()).join(" ") }

fn edits(old_text: Str, new_text: Str) -> Text {
  (before, after) = (resolved(old_text), resolved(new_text))
  paired = pair_lines(before, after, sheets.plan(before, after, 1).changed_pages)
  found = flow.follow(paired).passages.flat_map(passage => compare(paired, passage).edits)
  found.map(change => "{spelled(change.removed)}>{spelled(change.added)}").join(", ")
}

test "changed, added and removed words are found" {
  expect edits("see teh cat", "see the cat") == "teh>the"
  expect edits("a b c;d e f", "a x y b;c d f") == ">x y, e>"
  expect edits("", "a b") == ">a b"
}

test "other line breaks, page breaks and spacing change no word" {
  expect edits("a b c;d e", each("a b;c d e", "a~ b~ c;d e", "a b|c d e")) == ""
}

test "a word in another font, or off the baseline, is a changed word" {
  expect edits("a cat", "a /cat") == "cat>cat"
  expect edits("if x^2 is", "if x_2 is") == "x2>x2"
}

test "a word that jumps over an unchanged line is a change" {
  expect edits("do not;x;go on", "do;x;not go on") == "not>, >not"
}

test "a word that's only hyphenated anew hasn't changed" {
  forms = ["a comparison b", "a com-;parison b", "a compar-|ison b", "a com-;par-;ison b"]
  expect edits(forms[each(0..4)], forms[each(0..4)]) == ""
  expect edits("a well-known b", each("a well-;known b", "a well-kn-;own b")) == ""
}

test "a hyphen that's added or removed within a line is a change" {
  expect edits("I resign", "I re-sign") == "resign>re-sign"
  expect edits("I re-si-;gn", "I resign") == "re-si- gn>resign"
  expect edits("a -;b", "a b") == "->"
  expect edits("a pre- b", "a preb") == "pre- b>preb"
}

test "a broken word that changes is reported whole, unless one half is on an unchanged line" {
  expect edits("the con-;tent is", "the;context is") == "con- tent>context"
  expect edits("the con-;tent is", "the con-;text is") == "tent>text"
}
