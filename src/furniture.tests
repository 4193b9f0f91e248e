import ./edition
import ./typesetter { book_of, down, resolved, select, usual_fonts }

fn roles_on_first_page(text: Str) -> List<Role> {
  pages = resolved(text).map(page => lines.find(page))
  roles(pages)[0]
}

test roles_on_first_page {
  ";"                           => []
  "a;b;c"                       => [:body, :body, :body]
  "head;;a;;b;;7"               => [:margin, :body, :body, :margin]
  "a;_small;b;c;_note;_note;;7" => [:body, :body, :body, :body, :footnote, :footnote, :margin]
}

test "a line that's set apart isn't in the margin if other pages have text there" {
  expect roles_on_first_page("heading;;a;b|c;d;e") == [:body, :body, :body]
}

test "a page's only line is in the margin if other pages have their numbers there" {
  expect roles_on_first_page(";;;7") == [:body]
  expect roles_on_first_page(";;;7|a;b;;8") == [:margin]
}

// Sets five lines that no other page has. Any head or number is `margin_gap` away from them.
fn spaced_page(number: Int, leading: Int, margin_gap: Int, ends: (Role, Role)) -> List<u8> {
  var commands = select(0)
  if ends.0 is :margin { commands += concat(["head", down(margin_gap - leading)]) }
  for row in 0..5 {
    commands += concat([down(leading), "x".repeat(5 * number + row)])
  }

  if ends.1 is :margin { commands += concat([down(margin_gap), "{number}"]) }
  commands
}

test "only heads and page numbers are in the margins, however far apart the lines are" {
  leading = each(10..=30)
  margin_gap = each(max(leading, 16), 2 * leading)
  ends = (each(Role.body, Role.margin), each(Role.body, Role.margin))
  book = book_of(usual_fonts(), [1, 2].map(n => spaced_page(n, leading, margin_gap, ends)))
  pages = edition.read(book).pages.map(page => lines.find(page))

  found = roles(pages)[0]
  expect (found[0], found[found.size - 1]) == ends and found.count(role => role is :body) == 5
}

test "a page that's all in small type has no footnotes" {
  expect roles_on_first_page("_p;_q;_r|a;b;c;d") == [:body, :body, :body]
}

test "small type at the foot is a footnote, unless it's the same on each page but for its number" {
  note_counts = [each(0..3), each(0..3), each(0..3)]
  footer = each("", "_", "_Pumps _")
  pages = List.filled_by(3, page => {
    notes = List.filled_by(2, row => {
      if row < 2 - note_counts[page] { "" } else { "_{"x".repeat(2 * page + row + 1)}" }
    })

    "a;b;c;d;;{notes.join(";")};;{if footer.is_empty() { "" } else { "{footer}{page}" }}"
  })

  found = roles(resolved(pages.join("|")).map(page => lines.find(page)))
  for page, count in note_counts {
    expect found[page].count(role => role is :footnote) == count
    expect found[page].has(:margin) == not footer.is_empty()
  }
}
