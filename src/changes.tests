import random
import ./editions { Editions, editions }
import ./layouts {
  Chapters, Depth, Furniture, Layout, Measure, PageCount, bound, font_and_letters, furnished,
  lines_of, page_count, typeset, with_small_type, with_titles,
}
import ./lines
import ./phrases { Phrase }
import ./report

fn at(page: Int, line: Int) -> Place { Place { page, line } }

fn moved(from: Place, to: Place, line_count: Int, down: Int) -> Move {
  Move { from, to, line_count, right: 0, down, is_in_order: true }
}

test "lines that move together are one move" {
  changes = editions("a;b;c|d;e", "x y;z;a|b;c;d;e").changes()
  expect changes.words is [:added(phrase)]
    and (phrase.place, phrase.line_count, phrase.words.size) == (at(0, 0), 2, 3)
  expect changes.moves == [
    moved(at(0, 0), at(0, 2), 1, 24),
    moved(at(0, 1), at(1, 0), 2, -12),
    moved(at(1, 0), at(1, 2), 2, 24),
  ]
}

test "a short line between two changed ones has slid, and hasn't reflowed" {
  changes = editions("a;b;c", ";A;b;C").changes()
  expect changes.moves == [moved(at(0, 1), at(0, 1), 1, 12)] and changes.reflowed.is_empty()
}

test "words that reflow onto another page are counted" {
  expect editions("head;;a b c;;1|head;;d;;2", "head;;a;;1|head;;b c d;;2").changes() == Changes {
    reflowed: [at(0, 1), at(1, 1)],
    carried: Map.of_pairs([((0, 1), 2)]),
    ties: Ties { text_pages: Set.of([0, 1]), spans: Set.of([(0, 1)]) },
  }
}

test "words that are added on two pages are a phrase on each" {
  expect editions("a|b", "a x|y b").changes().words is [:added(one), :added(other)]
    and (one.place, other.place) == (at(0, 0), at(1, 0))
}

test "an edit that covers several pages is told a page at a time" {
  expect editions("|a|b|", "w|x||y").changes().words
      is [:added(_), :replaced(was, now), :removed(_), :added(_)]
    and (was.place, now.place) == (at(1, 0), at(1, 0))
}

// Returns what's said to be removed, and what's said to be added.
fn reported_phrases(changes: Changes) -> (List<Phrase>, List<Phrase>) {
  var removed = List<Phrase>(), added = List<Phrase>()
  for change in changes.words {
    match change {
      :removed(was) => removed.push(was)
      :added(now) => added.push(now)
      :replaced(was, now) => (removed, added) = (removed + [was], added + [now])
    }
  }

  (removed, added)
}

fn reported_words(changes: Changes) -> (List<Text>, List<Text>) {
  (removed, added) = reported_phrases(changes)
  (removed.flat_map(words_in), added.flat_map(words_in))
}

fn words_in(phrase: Phrase) -> List<Text> { phrase.words.map(word => word.text()) }

fn is_furniture(word: Str) -> Bool { word == "Head" or word.starts_with("#") }

type WordCount = Int where 1 <= it <= 80

fn distinct_words(count: WordCount) -> List<Text> {
  List.filled_by(count, index => "{index}{"abcd"[..index % 5]}{index}")
}

test "one correction is all that's reported, however the text then reflows" (
  count: WordCount,
  position: u8,
  layout: Layout,
  new_measure: Measure,
  is_padded: Bool,
) {
  words = distinct_words(count)
  var corrected = copy words
  corrected[Int(position) % count] = "FIXED"

  new_layout = Layout { ..layout, measure: new_measure }
  longest = max(page_count(typeset(words, layout)), page_count(typeset(corrected, new_layout)))
  min_pages = if is_padded { longest } else { 0 }
  old_text = typeset(words, layout, min_pages: min_pages)
  new_text = typeset(corrected, new_layout, min_pages: min_pages)

  changes = editions(old_text, new_text).changes()
  (removed, added) = reported_words(changes)
  expect body_letters(removed) == words[Int(position) % count]
  expect body_letters(added) == "FIXED"
  expect removed.filter(is_furniture) == extra_furniture(old_text, new_text)
  expect added.filter(is_furniture) == extra_furniture(new_text, old_text)
  expect changes.moves.all(move => move.is_in_order)
}

fn body_letters(words: [Text]) -> Text {
  words.filter(word => not is_furniture(word)).join("").replace("-", "").replace("\u{ad}", "")
}

// The heads and numbers of the pages that `text` has, and `other` hasn't.
fn extra_furniture(text: Str, other: Str) -> List<Text> {
  var words = List<Text>()
  for number in page_count(other) + 1..=page_count(text) { words += ["Head", "#{number}"] }
  words
}

// Puts some words in italics, and gives some a hyphen of their own, inside or at the end.
fn with_fonts_and_hyphens(words: [Text]) -> List<Text> {
  List.filled_by(
    words.size,
    at => "{["", "", "/"][at % 3]}{words[at]}{["", "-", "", "-bit"][at % 4]}",
  )
}

test "text that reflows past renumbered footnotes has no changed words" (
  count: WordCount,
  layout: Layout,
  new_measure: Measure,
) {
  words = with_fonts_and_hyphens(distinct_words(count))
  old_text = typeset(words, layout, ["_1 _Ibid.", "", "_2 _Ibid.", "_3 _Passim."])
  new_layout = Layout { ..layout, measure: new_measure }
  new_text = typeset(words, new_layout, ["_4 _Ibid.", "", "_5 _Ibid.", "_6 _Passim."])

  changes = editions(old_text, new_text).changes()
  (removed, added) = reported_words(changes)
  expect removed.sorted() == (extra_furniture(old_text, new_text) + ["1", "2", "3"]).sorted()
  expect added.sorted() == (extra_furniture(new_text, old_text) + ["4", "5", "6"]).sorted()
  expect changes.moves.all(move => move.is_in_order)
}

// With so few words, different lines often look alike.
type Common = a | an | the | cannot

// Each change is reported on those of its pages that look different. One that has none is a whole
// page, and goes with a change that's reported.
fn expect_reported(changes: Changes, both: Editions) {
  Editions { after, plan, .. } = both
  text = report.details(plan, changes)
  for change in changes.words {
    (from, to) = change.pages()
    pages = [from, to].filter(page => plan.changed_pages.has(page))
    expect pages.all(page => text.contains("Page {page + 1}: words changed"))
    if pages.is_empty() {
      (:added(phrase) | :removed(phrase)) = change else panic("a page is said to be replaced")
      expect phrase.line_count == lines.find(after[to]).size - 2  // It has a head and a number.
      expect phrase.words
        == lines.find(after[to])[1..=phrase.line_count].flat_map(line => line.words())
      expect text.contains("words changed")
    }
  }
}

test "no change of wording is passed off as movement" (
  before: List<Common>,
  edits: List<(u8, Common?)>,
  old_layout: Layout,
  new_measure: Measure,
) {
  var after = before
  for (position, inserted) in edits.first_items(3) {
    if inserted is some(word) {
      after.insert(Int(position) % (after.size + 1), word)
    } else if not after.is_empty() {
      after.remove(Int(position) % after.size)
    }
  }

  (old_words, new_words) = (before.map(word => copy word.name), after.map(word => copy word.name))
  layout = Layout { ..old_layout, hyphenates: false }
  old_text = typeset(old_words, layout)
  new_text = typeset(new_words, Layout { ..layout, measure: new_measure })
  both = editions(old_text, new_text)
  changes = both.changes()
  expect_reported(changes, both)

  (removed, added) = reported_words(changes)
  expect (old_words + added).filter(word => not is_furniture(word)).sorted()
    == (new_words + removed).filter(word => not is_furniture(word)).sorted()
  if before != after {
    expect (removed + added).any(word => not is_furniture(word))
      or changes.moves.any(move => not move.is_in_order)
  }
}

// Phrases that come again and again, so that lines look alike by chance.
table Stock | text: Str {
  brace     | "}"
  end       | "it."
  warning   | "turn off the power"
  pointer   | "as in the table"
}

test "one correction is all that's reported, however often the text repeats itself" (
  phrases: List<Stock>,
  position: u8?,
  old_layout: Layout,
  new_measure: Measure,
) {
  words = phrases.flat_map(phrase => phrase.text.words().map(word => copy word))
  var corrected = copy words
  if position is some(at) { corrected.insert(Int(at) % (words.size + 1), "FIXED") }

  // The heads differ, since the report can't say that text flowed through an unchanged page.
  layout = Layout { ..old_layout, hyphenates: false }
  changes = editions(
    typeset(words, layout),
    typeset(corrected, Layout { ..layout, measure: new_measure }).replace("Head", "~Head"),
  ).changes()

  (removed, added) = reported_words(changes)
  expect body_letters(removed) == ""
  expect body_letters(added) == if position is none { "" } else { "FIXED" }
  expect changes.moves.all(move => move.is_in_order)
}

// Draws words as a language has them, with a few that are far commoner than the rest.
fn prose(edit rng: random.Rng, count: Int, vocabulary: Int) -> List<Text> {
  List.filled_by(count, _ => "w{rng.below(1 + rng.below(1 + rng.below(vocabulary)))}")
}

table Length | words: Int {
  nothing    | 0
  sentence   | 12
  section    | 200
  chapter    | 900
}

table Language | vocabulary: Int {
  rich         | 3000
  poor         | 100
  tiny         | 5
}

// Its ends are words of its own, so there's no doubt where it begins. So is one in each line, since
// a line that's both cut and added is rightly said to have moved.
fn passage(edit rng: random.Rng, name: Str, length: Length, language: Language) -> List<Text> {
  if length is :nothing { return [] }
  words = prose(edit rng, length.words, language.vocabulary)
  words.chunks(4).map(part => [copy name] + part).join([]) + [copy name]
}

fn expect_a_page_at_a_time(phrases: [Phrase], words: [Text]) {
  text = phrases.filter(phrase => not words_in(phrase).all(is_furniture))
  expect text.flat_map(words_in) == words
  expect Set.of(text.map(phrase => phrase.place.page)).size == text.size
}

test "an addition and a cut are just their words, however long they are" (
  seed: u16,
  language: Language,
  lengths: (Length, Length),
  is_cut_first: Bool,
  narrowing: Depth,
) {
  var rng = random.new(u64(seed))
  added = passage(edit rng, "add", lengths.0, language)
  cut = passage(edit rng, "cut", lengths.1, language)
  [start, middle, end] = [rng.below(50), 300, rng.below(50)].map(
    count => prose(edit rng, count, language.vocabulary)
  ) else panic("there are three")

  (old_words, new_words) = if is_cut_first {
    (start + cut + middle + end, start + middle + added + end)
  } else {
    (start + middle + cut + end, start + added + middle + end)
  }

  layout = Layout { measure: 30, depth: 6, hyphenates: false }
  changes = editions(
    typeset(old_words, layout),
    typeset(new_words, Layout { ..layout, measure: 31 - narrowing }),
  ).changes()

  (old_phrases, new_phrases) = reported_phrases(changes)
  expect_a_page_at_a_time(old_phrases, cut)
  expect_a_page_at_a_time(new_phrases, added)
  expect changes.moves.all(move => move.is_in_order)
}

// `#` stands for a word that's on no other page.
table Leaf | text: Str {
  own      | "#a is on this page;#b too;#c"
  notice   | "This page is left blank;;"
  warned   | "#a is on this page;turn off the power;#b"
  short    | "Notes;;"
  form     | "Name;Date;Signed"
}

type Leaves = List<Leaf> where it.size <= 6

// Each chapter begins with a page of its own.
fn chapter(name: Str, leaves: [Leaf]) -> List<Text> {
  all = [Leaf.own] + leaves
  List.filled_by(all.size, at => all[at].text.replace("#", "{name}{at}"))
}

// The phrases are the pages of `text`, which begins on page `first`.
fn expect_pages_of(phrases: [Phrase], text: [Text], first: Int) {
  var pages = List<(Int, Text)>()
  for at, page in text {
    words = page.replace(";", " ").words().list().join(" ")
    pages.push((first + at, words))
  }

  quoted = phrases.filter(phrase => not words_in(phrase).all(is_furniture))
  expect quoted.map(phrase => (phrase.place.page, words_in(phrase).join(" "))) == pages
}

test "a chapter that's added or cut changes no other, whatever lines the book repeats" (
  leaves: [Leaves; 4],
  has_cut: Bool,
  is_respaced: Bool,
  is_undone: Bool,
) {
  (start, added) = (chapter("start", leaves[0]), chapter("add", leaves[1]))
  var middle = chapter("middle", leaves[2]), cut = List<Text>()
  if has_cut {
    middle += chapter("far", List.filled(8, Leaf.own))
    cut = chapter("cut", leaves[3])
  }

  end = chapter("end", Leaf.all)
  one = bound(start + middle + cut + end)
  var other = bound(start + added + middle + end)

  // A line that's respaced can't be paired by its looks.
  if is_respaced { other = other.replace(" on ", " on~ ") }
  changes = (if is_undone { editions(other, one) } else { editions(one, other) }).changes()
  expect changes.moves.all(move => move.is_in_order)

  var (in_one, in_other) = reported_phrases(changes)
  if is_undone { swap(edit in_one, edit in_other) }
  expect_pages_of(in_one, cut, start.size + middle.size)
  expect_pages_of(in_other, added, start.size)
}

// Words that are easily taken for one another, or for the running head. There's no "xray", since no
// reader could tell whether "x-" above "ray" was that or "x-ray".
table Tricky | text: Str {
  a          | "a"
  the        | "the"
  cannot     | "cannot"
  number     | "32"
  suspended  | "32-"
  compound   | "x-ray"
  hyphened   | "I-O"
  solid      | "IO"
  head       | "Head"
}

data Typed { word: Tricky, is_italic: Bool }
type Correction = insert(Typed) | remove | retype(Tricky) | change_font | swap_with_next
data Draft { words: List<Typed>, corrections: List<(u8, Correction)> }

fn Draft.corrected(self) -> List<Typed> {
  var words = @words
  for (position, correction) in @corrections.first_items(3) {
    at = Int(position) % max(words.size, 1)
    match correction {
      :insert(word) => words.insert(Int(position) % (words.size + 1), word)
      _ if words.is_empty() => {}
      :remove => _ = words.remove(at)
      :retype(word) => words[at].word = word
      :change_font => words[at].is_italic = not words[at].is_italic
      :swap_with_next => words.swap(at, (at + 1) % words.size)
    }
  }

  words
}

fn in_body(typed: Typed) -> Text { "{if typed.is_italic { "/" } else { "" }}{typed.word.text}" }
fn in_footnote(typed: Typed) -> Text { "_{typed.word.text}" }

// Returns the reported words as `typeset` takes them, without the heads and page numbers.
fn marked_up(phrases: [Phrase]) -> List<Text> {
  var words = List<Text>()
  for phrase in phrases {
    for at, word in phrase.words {
      if (phrase.place.line, at) == (0, 0) or word.text().starts_with("#") { continue }
      face = word.letters[0].face
      font = if face.name == "Italic" { "/" } else if face.size == 6 { "_" } else { "" }
      words.push("{font}{word.text()}")
    }
  }

  words
}

// Returns each letter and each space that was typed for these words, or parts of words, with its
// font.
fn keystrokes(parts: [Text]) -> List<Text> {
  var keys = List<Text>()
  for part in parts {
    (font, letters) = font_and_letters(part)
    typed = if letters == "x-" {
      copy letters
    } else if letters != "32-"
        and (letters.strip_suffix("-") else letters.strip_suffix("\u{ad}")) is some(start) {
      copy start
    } else {
      "{letters} "
    }

    for key in typed.chars { keys.push("{font}{key}") }
  }

  keys.sorted()
}

// The most words that can have stayed as they were, in the same order.
fn most_kept(before: [Text], after: [Text]) -> Int {
  var best = List.filled(before.size + 1, List.filled(after.size + 1, 0))
  for i, was in before {
    for j, now in after {
      best[i + 1][j + 1] = if was == now {
        best[i][j] + 1
      } else {
        max(best[i][j + 1], best[i + 1][j])
      }
    }
  }

  best[before.size][after.size]
}

fn expect_accounted_for(before: [Text], after: [Text], changes: Changes, are_footnotes: Bool) {
  (old_phrases, new_phrases) = reported_phrases(changes)
  removed = marked_up(old_phrases).filter(word => word.starts_with("_") == are_footnotes)
  added = marked_up(new_phrases).filter(word => word.starts_with("_") == are_footnotes)
  expect keystrokes(before + added) == keystrokes(after + removed)
  if changes.moves.all(move => move.is_in_order) {
    kept = most_kept(before, after)
    expect removed.size >= before.size - kept and added.size >= after.size - kept
  }
}

test "no change is passed off as movement among hyphens, footnotes and italics" (
  body: Draft,
  notes: Draft,
  depth: Depth,
  old_measure: Measure,
  new_measure: Measure?,
) {
  old_layout = Layout { measure: old_measure, depth, hyphenates: true }
  new_layout = Layout { ..old_layout, measure: new_measure else old_measure }
  (old_body, new_body) = (body.words.map(in_body), body.corrected().map(in_body))
  (old_notes, new_notes) = (notes.words.map(in_footnote), notes.corrected().map(in_footnote))
  both = editions(
    typeset(old_body, old_layout, lines_of(old_notes, old_layout)),
    typeset(new_body, new_layout, lines_of(new_notes, new_layout)),
  )

  changes = both.changes()
  expect_accounted_for(old_body, new_body, changes, are_footnotes: false)
  expect_accounted_for(old_notes, new_notes, changes, are_footnotes: true)

  expect_reported(changes, both)
  text = report.details(both.plan, changes)
  expect text.contains("out of order") == changes.moves.any(move => not move.is_in_order)
}

test "a head or a number that one edition lacks is removed or added whole, on its own page" (
  last: [(Furniture, Furniture); 3],
) {
  changes = editions(
    furnished(last.map(both => both.0), "Pumps", ""),
    furnished(last.map(both => both.1), "Valves", "~"),
  ).changes()

  var expected = List<Text>()
  for at, (was, now) in last {
    number = at + 6
    if was.has_head and now.has_head {
      expected.push("{number}: Pumps>Valves")
    } else if was.has_head or now.has_head {
      expected.push(
        if was.has_head { "{number}: Pumps {number}>" } else { "{number}: >Valves {number}" }
      )
    }

    if was.has_number != now.has_number {
      expected.push(if was.has_number { "{number}: {number}>" } else { "{number}: >{number}" })
    }
  }

  expect changes.words.map(told).sorted() == expected.sorted()
}

// As in "4: teh>the". It has two pages if it's on two.
fn told(change: WordChange) -> Text {
  (from, to) = change.pages()
  (removed, added) = reported_words(Changes { words: [change] })
  "{from + 1}{if from == to { "" } else { "-{to + 1}" }}: {removed.join(" ")}>{added.join(" ")}"
}

test "an edition's numbers don't become heads that only the other edition has" {
  changes = editions(";;a b;c d;;1|;;e f;g h;;2", ";;a b c;d|Pumps;;e f g;h|Pumps").changes()
  expect changes.words.map(told).sorted() == ["1: 1>", "2: 2>", "2: >Pumps", "3: >Pumps"]
}

test "chapters' titles are compared as text, wherever their pages go" (
  chapters: Chapters,
  swapped: (u8, u8),
  blank_pages: PageCount,
) {
  titles = List.filled_by(
    chapters.size,
    at => "*Title{at}{if chapters[at].has_long_title { " *of *a *chapter" } else { "" }}",
  )
  var new_titles = copy titles
  new_titles.swap(Int(swapped.0) % titles.size, Int(swapped.1) % titles.size)

  changes = editions(
    with_titles(chapters, titles),
    "|".repeat(blank_pages) + with_titles(chapters, new_titles),
  ).changes()
  has_only_moved = changes.words.is_empty() and changes.moves.all(move => move.is_in_order)
  if new_titles != titles {
    expect not has_only_moved
  } else if chapters.sum(chapter => chapter.pages_after_first) >= chapters.size {
    // With fewer pages of plain text than that, the titles can't be told from running heads.
    expect has_only_moved
  }
}

test "small type may go along with a line of its page, or on to the next page, and no further" {
  (old_depth, new_depth) = (each(3, 4), each(3, 4))
  (old_page, new_page) = (each(0..6), each(0..6))
  changes =
    editions(with_small_type(old_depth, old_page), with_small_type(new_depth, new_page)).changes()
  is_in_order = changes.moves.all(move => move.is_in_order)

  // How many lines lie between its old page and its new one. It's negative if they share any.
  distance = max(old_page * old_depth, new_page * new_depth)
    - min((old_page + 1) * old_depth, (new_page + 1) * new_depth)
  expect changes.words.is_empty()
  expect is_in_order == (distance <= 0 or old_page == new_page)
}

test "text flows past footnotes, whatever share of the page they take" {
  (text_count, note_count) = (each(2..6), each(0..12))
  notes = List.filled_by(note_count, at => "_note{at}")
  lines = List.filled_by(20, at => "text of line {at}")
  texts = [text_count, text_count - 1].map(cut => {
    "{(lines[..cut] + notes).join(";")}|{lines[cut..].join(";")}"
  })

  changes = editions(texts[0], texts[1]).changes()
  expect changes.words.is_empty() and changes.moves.all(move => move.is_in_order)
}
