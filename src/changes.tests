import ./sheets
import ./typesetter { resolved }

fn changes_between(old_text: Str, new_text: Str) -> Changes {
  (before, after) = (resolved(old_text), resolved(new_text))
  find(before, after, sheets.plan(before, after, 1).changed_pages)
}

fn at(page: Int, line: Int) -> Place { Place { page, line } }

fn moved(from: Place, to: Place, line_count: Int, down: Int) -> Move {
  Move { from, to, line_count, right: 0, down, is_in_order: true }
}

test "lines that move together are one move" {
  changes = changes_between("a;b;c|d;e", "x y;z;a|b;c;d;e")
  expect changes.words is [:added(phrase)]
    and (phrase.place, phrase.line_count, phrase.words.size) == (at(0, 0), 2, 3)
  expect changes.moves == [
    moved(at(0, 0), at(0, 2), 1, 24),
    moved(at(0, 1), at(1, 0), 2, -12),
    moved(at(1, 0), at(1, 2), 2, 24),
  ]
}

test "a short line between two changed ones has slid, and hasn't reflowed" {
  changes = changes_between("a;b;c", ";A;b;C")
  expect changes.moves == [moved(at(0, 1), at(0, 1), 1, 12)] and changes.reflowed.is_empty()
}

test "words that reflow onto another page are counted" {
  expect changes_between("head;;a b c;;1|head;;d;;2", "head;;a;;1|head;;b c d;;2")
    == Changes { reflowed: [at(0, 1), at(1, 1)], carried: Map.of_pairs([((0, 1), 2)]) }
}

test "words that are added on two pages are a phrase on each" {
  expect changes_between("a|b", "a x|y b").words is [:added(one), :added(other)]
    and (one.place, other.place) == (at(0, 0), at(1, 0))
}

test "an edit that covers several pages is told a page at a time" {
  expect changes_between("|a|b|", "w|x||y").words
      is [:added(_), :replaced(was, now), :removed(_), :added(_)]
    and (was.place, now.place) == (at(1, 0), at(1, 0))
}

type Measure = Int where 8 <= it <= 30
type Depth = Int where 1 <= it <= 6
data Layout { measure: Measure, depth: Depth, hyphenates: Bool }

// Breaks words into lines. One that starts with `/` or `_` keeps that font when it's hyphenated.
fn lines_of(words: [Text], layout: Layout) -> List<Text> {
  var lines = List<Text>(), line = ""
  for word in words {
    letters = word.trim_prefix("/").trim_prefix("_")
    font = word[..word.size - letters.size]
    room = layout.measure - line.size
    if letters.size <= room or line.is_empty() {
      line += "{word} "
    } else if layout.hyphenates and room >= 3 {
      (start, rest) = (letters[..room - 1], letters[room - 1..])
      lines.push("{line}{font}{start.trim_suffix("-")}-")
      line = "{font}{rest.trim_prefix("-")} "
    } else {
      lines.push(replace(edit line, "{word} "))
    }
  }

  lines + [line]
}

// Sets words on pages that have a running head and a page number. Each page has room for two of
// the lines in `footnotes`.
fn typeset(words: [Text], layout: Layout, footnotes: [Text] = []) -> Text {
  lines = lines_of(words, layout)
  count = max(lines.size.ceil_div(layout.depth), footnotes.size.ceil_div(2))
  pages = List.filled_by(count, page => {
    "Head;;{share_of(lines, page, layout.depth)};{share_of(footnotes, page, 2)};;#{page + 1}"
  })

  pages.join("|")
}

fn share_of(lines: [Text], page: Int, depth: Int) -> Text {
  List.filled_by(depth, row => copy (lines.get(page * depth + row) else "")).join(";")
}

// Returns the words that are said to be removed, and those that are said to be added.
fn reported_words(changes: Changes) -> (List<Text>, List<Text>) {
  var removed = List<Word>(), added = List<Word>()
  for change in changes.words {
    match change {
      :removed(was) => removed += was.words
      :added(now) => added += now.words
      :replaced(was, now) => (removed, added) = (removed + was.words, added + now.words)
    }
  }

  (removed.map(word => word.text()), added.map(word => word.text()))
}

fn is_furniture(word: Str) -> Bool { word == "Head" or word.starts_with("#") }

type WordCount = Int where 1 <= it <= 80

fn distinct_words(count: WordCount) -> List<Text> {
  List.filled_by(count, index => "{index}{"abcd"[..index % 5]}{index}")
}

test "one correction is all that's reported, however the text then reflows" (
  count: WordCount,
  position: u8,
  layout: Layout,
  new_measure: Measure,
  is_padded: Bool,
) {
  words = distinct_words(count)
  var corrected = copy words
  corrected[Int(position) % count] = "FIXED"

  var old_text = typeset(words, layout)
  var new_text = typeset(corrected, Layout { ..layout, measure: new_measure })
  if is_padded {
    pad(edit old_text, page_count(new_text), layout.depth)
    pad(edit new_text, page_count(old_text), layout.depth)
  }

  changes = changes_between(old_text, new_text)
  (removed, added) = reported_words(changes)
  expect body_letters(removed) == words[Int(position) % count]
  expect body_letters(added) == "FIXED"
  expect removed.filter(is_furniture) == extra_furniture(old_text, new_text)
  expect added.filter(is_furniture) == extra_furniture(new_text, old_text)
  expect changes.moves.all(move => move.is_in_order)
}

fn body_letters(words: [Text]) -> Text {
  words.filter(word => not is_furniture(word)).join("").replace("-", "")
}

fn page_count(text: Str) -> Int { text.count("|") + 1 }

// The heads and numbers of the pages that `text` has, and `other` hasn't.
fn extra_furniture(text: Str, other: Str) -> List<Text> {
  var words = List<Text>()
  for number in page_count(other) + 1..=page_count(text) { words += ["Head", "#{number}"] }
  words
}

// Adds pages that have only a head and a number.
fn pad(edit text: Text, last_page: Int, depth: Int) {
  for number in page_count(text) + 1..=last_page {
    text += "|Head;{";".repeat(depth + 2)};;#{number}"
  }
}

// Puts some words in italics, and gives some a hyphen of their own, inside or at the end.
fn with_fonts_and_hyphens(words: [Text]) -> List<Text> {
  List.filled_by(
    words.size,
    at => "{["", "", "/"][at % 3]}{words[at]}{["", "-", "", "-bit"][at % 4]}",
  )
}

test "text that reflows past renumbered footnotes has no changed words" (
  count: WordCount,
  layout: Layout,
  new_measure: Measure,
) {
  words = with_fonts_and_hyphens(distinct_words(count))
  old_text = typeset(words, layout, ["_1 _Ibid.", "", "_2 _Ibid.", "_3 _Passim."])
  new_layout = Layout { ..layout, measure: new_measure }
  new_text = typeset(words, new_layout, ["_4 _Ibid.", "", "_5 _Ibid.", "_6 _Passim."])

  changes = changes_between(old_text, new_text)
  (removed, added) = reported_words(changes)
  expect removed.sorted() == (extra_furniture(old_text, new_text) + ["1", "2", "3"]).sorted()
  expect added.sorted() == (extra_furniture(new_text, old_text) + ["4", "5", "6"]).sorted()
  expect changes.moves.all(move => move.is_in_order)
}

// With so few words, different lines often look alike.
type Common = a | an | the | cannot

test "no change of wording is passed off as movement" (
  before: List<Common>,
  edits: List<(u8, Common?)>,
  old_layout: Layout,
  new_measure: Measure,
) {
  var after = before
  for (position, inserted) in edits.first_items(3) {
    if inserted is some(word) {
      after.insert(Int(position) % (after.size + 1), word)
    } else if not after.is_empty() {
      after.remove(Int(position) % after.size)
    }
  }

  (old_words, new_words) = (before.map(word => copy word.name), after.map(word => copy word.name))
  layout = Layout { ..old_layout, hyphenates: false }
  changes = changes_between(
    typeset(old_words, layout),
    typeset(new_words, Layout { ..layout, measure: new_measure }),
  )

  (removed, added) = reported_words(changes)
  expect (old_words + added).filter(word => not is_furniture(word)).sorted()
    == (new_words + removed).filter(word => not is_furniture(word)).sorted()
  if before != after {
    expect (removed + added).any(word => not is_furniture(word))
      or changes.moves.any(move => not move.is_in_order)
  }
}
