import ./edition
import ./page { Page }
import ./typesetter { book_of, down, resolved, select, usual_fonts }

// A role, without the evidence for a head.
type Kind = body | margin | footnote

fn roles_in(book: [Page]) -> List<List<Kind>> {
  pages = book.map(lines.find)
  roles(pages, pages).0.map(page => page.map(role => match role {
    :body => Kind.body
    :footnote => Kind.footnote
    :head(_) => Kind.margin
  }))
}

fn roles_on_first_page(text: Str) -> List<Kind> { roles_in(resolved(text))[0] }

test roles_on_first_page {
  ";"                           => []
  "a;b;c"                       => [:body, :body, :body]
  "head;;a;;b;;7"               => [:margin, :body, :body, :margin]
  "a;_small;b;c;_note;_note;;7" => [:body, :body, :body, :body, :footnote, :footnote, :margin]
}

test "a line that's set apart isn't in the margin if other pages have text there" {
  expect roles_on_first_page("heading;;a;b|c;d;e") == [:body, :body, :body]
}

test "a page's only line is in the margin if other pages have their numbers there" {
  expect roles_on_first_page(";;;7") == [:body]
  expect roles_on_first_page(";;;7|a;b;;8") == [:margin]
}

// Sets five lines that no other page has. Any head or number is `margin_gap` away from them.
fn spaced_page(number: Int, leading: Int, margin_gap: Int, ends: (Kind, Kind)) -> List<u8> {
  var commands = select(0)
  if ends.0 is :margin { commands += concat(["head", down(margin_gap - leading)]) }
  for row in 0..5 {
    commands += concat([down(leading), "x".repeat(5 * number + row)])
  }

  if ends.1 is :margin { commands += concat([down(margin_gap), "{number}"]) }
  commands
}

test "only heads and page numbers are in the margins, however far apart the lines are" {
  leading = each(10..=30)
  margin_gap = each(max(leading, 16), 2 * leading)
  ends = (each(Kind.body, Kind.margin), each(Kind.body, Kind.margin))
  book = book_of(usual_fonts(), [1, 2].map(n => spaced_page(n, leading, margin_gap, ends)))

  found = roles_in(edition.read(book).pages)[0]
  expect (found[0], found[found.size - 1]) == ends and found.count(role => role is :body) == 5
}

test "a page that's all in small type has no footnotes" {
  expect roles_on_first_page("_p;_q;_r|a;b;c;d") == [:body, :body, :body]
}

test "small type at the foot is a footnote, unless it's the same on each page but for its number" {
  note_counts = [each(0..3), each(0..3), each(0..3)]
  footer = each("", "_", "_Pumps _")
  pages = List.filled_by(3, page => {
    notes = List.filled_by(2, row => {
      if row < 2 - note_counts[page] { "" } else { "_{"x".repeat(2 * page + row + 1)}" }
    })

    "a;b;c;d;;{notes.join(";")};;{if footer.is_empty() { "" } else { "{footer}{page}" }}"
  })

  found = roles_in(resolved(pages.join("|")))
  for page, count in note_counts {
    expect found[page].count(role => role is :footnote) == count
    expect found[page].has(:margin) == not footer.is_empty()
  }
}

// Says which of the four questions the old edition's first line answers with yes.
fn first_line_is(old_text: Str, new_text: Str) -> Text {
  role = roles(resolved(old_text).map(lines.find), resolved(new_text).map(lines.find)).0[0][0]
  answers = [
    (role.may_be_head(), "possible"),
    (role.is_likely_head(), "likely"),
    (role.is_surely_head(), "sure"),
    (role.is_recurring_head(), "recurring"),
  ]

  answers.filter(answer => answer.0).map(answer => answer.1).join(" ")
}

test "a head is sure if the other edition bears it out, and that's apart from whether it recurs" {
  (bare, titled, headed) = (";;a;b|;;c;d", "Oil;;a;b|Valves;;c;d", "Oil;;a;b|Oil;;c;d")
  expect first_line_is(bare, headed) == ""
  expect first_line_is(titled, bare) == "possible"
  expect first_line_is("Valves;;a;b|{headed}", bare) == "possible likely"
  expect first_line_is(headed, bare) == "possible likely recurring"
  expect first_line_is(titled, each(titled, "")) == "possible likely sure"
  expect first_line_is(titled, headed) == "possible likely sure recurring"
}
