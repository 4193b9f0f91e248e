// Words the result of a comparison. Readers count pages, sheets and lines from 1.
import printf
import ./changes { Changes }
import ./costs { Disturbance }
import ./fonts { Face }
import ./movement { Move }
import ./pairing { Place }
import ./phrases { Phrase, WordChange }
import ./sheets { Plan }

// A longer phrase is quoted by its ends.
const max_quoted_words = 12

// What happened to a page, from the least to the most in need of proofreading.
table Verdict | text: Str {
  moved       | "text only moved"
  reordered   | "lines changed order"
  reworded    | "words changed"
}

// One line of the report. A page's notes are sorted by `place`.
data Note { place: Place, verdict: Verdict, text: Text }

// Says what happened on each changed page.
pub fn details(plan: Plan, changes: Changes) -> Text {
  notes =
    changes.words.flat_map(word_notes) + changes.moves.flat_map(move_notes) + reflow_notes(changes)
  by_page = notes.sorted_by(note => note.place).group_by(note => note.place.page)

  var text = ""
  for page in plan.changed_pages {
    // A changed page has a line that didn't stay, and each of those gets a note.
    found = by_page.get(page) else panic("a changed page has a reason")
    worst = found.max_by(note => Int(note.verdict)) else panic("a group has a note")
    text += "Page {page + 1}: {worst.verdict.text}\n"
    for note in found { text += "  {printf.replace_control_chars(note.text)}\n" }
    text += "\n"
  }

  text
}

// Says what each disturbance costs, and lists its corrections.
pub fn disturbances(found: [Disturbance], changes: Changes) -> Text {
  changed_pages = Set.of(found.flat_map(one => one.pages))
  by_page = corrections(changes, changed_pages)
    .sorted_by(note => note.place)
    .group_by(note => note.place.page)

  var text = ""
  for at, one in found {
    var items = List<Text>()
    for page in one.pages {
      notes = by_page.get(page) else continue
      for note in notes {
        items.push("page {page + 1}, {printf.replace_control_chars(note.text)}")
      }
    }

    margin_pages = one.pages.filter(page => changes.ties.margin_pages.has(page))
    if not margin_pages.is_empty() {
      items.push("heads or page numbers differ on {listed("page", margin_pages)}")
    }

    if items.is_empty() { items.push(Verdict.moved.text) }
    needs = "{one.sheets.size.with_noun("sheet")}, {one.sheets_alone.size.with_commas()}"
    text += "Disturbance {at + 1} ({listed("page", one.pages)}) needs {needs} for it alone\n"
    for item in items { text += "  {item}\n" }
    text += "\n"
  }

  text
}

// Returns one note for each correction. If it has two, that's the one for its new page, unless that
// page looks the same.
fn corrections(changes: Changes, changed_pages: Set<Int>) -> List<Note> {
  var notes = List<Note>()
  for change in changes.words {
    if not change.is_correction() { continue }
    notes.extend(
      word_notes(change).filter(note => changed_pages.has(note.place.page)).last_items(1)
    )
  }

  for move in changes.moves {
    if not move.is_in_order { notes.extend(move_notes(move).last_items(1)) }
  }

  notes
}

// A change that's told on two pages has its old page's note first, and so does a move.
fn word_notes(change: WordChange) -> List<Note> {
  match change {
    :removed(was) => [word_note(was, "old line", "removed {quoted(was)}")]
    :added(now) => [word_note(now, "line", "added {quoted(now)}")]
    :replaced(was, now) if was.place.page == now.place.page => [
      word_note(now, "line", replacement(was, now)),
    ]
    :replaced(was, now) => [
      word_note(was, "old line", "{replacement(was, now)}, now on page {now.place.page + 1}"),
      word_note(now, "line", "{replacement(was, now)}, from page {was.place.page + 1}"),
    ]
  }
}

fn word_note(phrase: Phrase, noun: Str, what: Str) -> Note {
  text = "{numbered(noun, phrase.place.line, phrase.line_count)}: {what}"
  Note { place: phrase.place, verdict: :reworded, text }
}

fn replacement(was: Phrase, now: Phrase) -> Text {
  if spelling(was) != spelling(now) {
    "{quoted(was)} became {quoted(now)}"
  } else if font_names(was) != font_names(now) {
    "{quoted(now)} went from {font_names(was)} to {font_names(now)}"
  } else if stacking(was) != stacking(now) {
    "{quoted(now)} has an accent or an overstrike moved"
  } else {
    "{quoted(now)} has letters raised, lowered or in another font"
  }
}

fn spelling(phrase: Phrase) -> List<Text> { phrase.words.map(word => word.text()) }

fn stacking(phrase: Phrase) -> List<Bool> {
  phrase.words.flat_map(word => word.letters.map(letter => letter.is_stacked))
}

fn font_names(phrase: Phrase) -> Text {
  faces = Set.of(phrase.words.flat_map(word => word.letters.map(letter => letter.face)))
  faces.map(face => "{face.name} {face.size}").join(" and ")
}

fn quoted(phrase: Phrase) -> Text {
  words = spelling(phrase)
  if words.size <= max_quoted_words { return "\"{words.join(" ")}\"" }
  half = max_quoted_words / 2
  ends = "{words.first_items(half).join(" ")} ... {words.last_items(half).join(" ")}"
  "\"{ends}\" ({words.size.with_noun("word")})"
}

fn move_notes(move: Move) -> List<Note> {
  verdict: Verdict = if move.is_in_order { :moved } else { :reordered }
  order = if move.is_in_order { "" } else { ", out of order" }
  new_lines = numbered("line", move.to.line, move.line_count)
  if move.from.page == move.to.page {
    return [Note { place: move.to, verdict, text: "{new_lines} {slide(move)}{order}" }]
  }

  old_lines = numbered("old line", move.from.line, move.line_count)
  [
    Note {
      place: move.from,
      verdict,
      text: "{old_lines} {departure(move.from.page, move.to.page)}{order}",
    },
    Note {
      place: move.to,
      verdict,
      text: "{new_lines} came from page {move.from.page + 1}{order}",
    },
  ]
}

fn slide(move: Move) -> Text {
  var parts = List<Text>()
  if move.down != 0 {
    parts.push("{if move.down > 0 { "down" } else { "up" }} {move.down.abs()}")
  }

  if move.right != 0 {
    parts.push("{if move.right > 0 { "right" } else { "left" }} {move.right.abs()}")
  }

  if parts.is_empty() { "stayed" } else { "slid {parts.join(" and ")}" }
}

fn departure(from_page: Int, to_page: Int) -> Text {
  verb = if to_page == from_page + 1 {
    "spilled onto"
  } else if to_page < from_page {
    "moved back to"
  } else {
    "moved on to"
  }

  "{verb} page {to_page + 1}"
}

fn reflow_notes(changes: Changes) -> List<Note> {
  var notes = List<Note>()
  for page in changes.reflowed.sorted().chunks_by(place => place.page) {
    for (first, count) in runs(page.map(place => place.line)) {
      place = Place { page: page[0].page, line: first }
      notes.push(Note { place, verdict: :moved, text: "{numbered("line", first, count)} reflowed" })
    }
  }

  for (from_page, to_page), count in changes.carried {
    place = Place { page: from_page, line: Int.max_value() }  // This goes after the page's lines.
    text = "{count.with_noun("word")} {departure(from_page, to_page)}"
    notes.push(Note { place, verdict: :moved, text })
  }

  notes
}

// Lists the changed pages, and the sheets to remake and to drop.
pub fn summary(plan: Plan, old_page_count: Size, new_page_count: Size) -> Text {
  summary_with(plan, old_page_count, new_page_count, _ => "")
}

// The same, but each sheet to be remade says which disturbances need it.
pub fn cost_summary(
  plan: Plan,
  old_page_count: Size,
  new_page_count: Size,
  found: [Disturbance],
) -> Text {
  needed_by = costs.who_needs(found.map(one => one.sheets))
  summary_with(plan, old_page_count, new_page_count, sheet => {
    indexes = needed_by.get(sheet) else return ", new and blank"
    ", for {listed("disturbance", indexes)}"
  })
}

// `remark` ends the line of a sheet that's to be remade.
fn summary_with(
  plan: Plan,
  old_page_count: Size,
  new_page_count: Size,
  remark: fn(Int) -> Text,
) -> Text {
  var text = ""
  if old_page_count != new_page_count {
    had = old_page_count.with_noun("page")
    text += "The book had {had}, and now has {new_page_count.with_commas()}.\n"
  }

  if plan.changed_pages.is_empty() {
    text += "No page looks different.\n"
  } else {
    subject = plan.changed_pages.size.with_noun("page looks", "pages look")
    text += "{subject} different: {ranges(plan.changed_pages)}.\n"
  }

  if plan.remake.is_empty() {
    text += "No sheet has to be remade.\n"
  } else {
    total = sheets.sheet_count(new_page_count, plan.pages_per_sheet)
    text += "Remake {plan.remake.size.with_commas()} of {total.with_noun("sheet")}:\n"
    for sheet in plan.remake { text += "  {sheet_name(sheet, plan)}{remark(sheet)}\n" }
  }

  if not plan.drop.is_empty() {
    text += "Drop {plan.drop.size.with_noun("sheet")}, past the end of the new edition:\n"
    for sheet in plan.drop { text += "  {sheet_name(sheet, plan)}\n" }
  }

  text
}

fn sheet_name(sheet: Int, plan: Plan) -> Text {
  size = plan.pages_per_sheet
  "sheet {sheet + 1}, {numbered("page", sheet * size, size)}"
}

// Has a line for each font whose widths differ between the editions.
pub fn warnings(faces: [Face]) -> Text {
  var text = ""
  for face in faces {
    font = "{printf.replace_control_chars(face.name)} {face.size}"
    text += "Warning: {font} has other widths in the new edition, so it may have been redrawn.\n"
  }

  text
}

// As in "page 3" or "lines 4-7".
fn numbered(noun: Str, first_index: Int, count: Int) -> Text {
  "{noun}{if count == 1 { "" } else { "s" }} {range(first_index, count)}"
}

fn range(first_index: Int, count: Int) -> Text {
  if count == 1 { "{first_index + 1}" } else { "{first_index + 1}-{first_index + count}" }
}

// As in "page 4" or "pages 1, 3-5".
fn listed(noun: Str, indexes: [Int]) -> Text {
  "{noun}{if indexes.size == 1 { "" } else { "s" }} {ranges(indexes)}"
}

// As in "1-3, 7".
fn ranges(indexes: [Int]) -> Text {
  runs(indexes).map(((first, count)) => range(first, count)).join(", ")
}

// Returns the first number and the length of each run of consecutive numbers.
fn runs(numbers: [Int]) -> List<(Int, Int)> {
  var found = List<(Int, Int)>(), start = 0
  for at, number in numbers {
    if numbers.get(at + 1) != number + 1 {
      found.push((numbers[start], at + 1 - start))
      start = at + 1
    }
  }

  found
}

test ranges {
  [4]                => "5"
  [0, 1, 2, 6, 8, 9] => "1-3, 7, 9-10"
}
