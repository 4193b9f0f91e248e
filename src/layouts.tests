// Lays out books for the tests. Each is a text for `typesetter.book`, in which `|` separates pages
// and `;` separates lines.

pub fn page_count(text: Str) -> Int { text.count("|") + 1 }

// Gives each page the head "Head", and a number such as "#1".
pub fn bound(pages: [Text]) -> Text {
  List.filled_by(pages.size, at => "Head;;{pages[at]};;#{at + 1}").join("|")
}

// Gives each page its number, below three lines of text.
pub fn numbered(pages: [Str]) -> Text {
  List.filled_by(pages.size, at => "{pages[at]};;;;{at + 1}").join("|")
}

pub type Measure = Int where 8 <= it <= 30
pub type Depth = Int where 1 <= it <= 6
pub data Layout { measure: Measure, depth: Depth, hyphenates: Bool }

pub fn font_and_letters(word: Str) -> (Str, Str) {
  letters = word.trim_prefix("/").trim_prefix("_")
  (word[..word.size - letters.size], letters)
}

// Breaks words into lines. One that starts with `/` or `_` keeps that font when it's hyphenated.
pub fn lines_of(words: [Text], layout: Layout) -> List<Text> {
  var lines = List<Text>(), line = ""
  for word in words {
    (font, letters) = font_and_letters(word)
    room = layout.measure - line.size
    if letters.size <= room or line.is_empty() {
      line += "{word} "
    } else if layout.hyphenates and room >= 3 {
      (start, rest) = (letters[..room - 1], letters[room - 1..])
      lines.push("{line}{font}{start.trim_suffix("-")}{hyphen_between(start, rest)}")
      line = "{font}{rest.trim_prefix("-")} "
    } else {
      lines.push(replace(edit line, "{word} "))
    }
  }

  lines + [line]
}

// A word is broken at its own hyphen, or by one between two letters, or else by a soft hyphen.
fn hyphen_between(start: Str, rest: Str) -> Text {
  (left, right) = (start[start.size - 1], rest[0])
  if left == '-' or right == '-' or (left.is_letter() and right.is_letter()) {
    "-"
  } else {
    "\u{ad}"
  }
}

// Sets words on at least `min_pages` pages, which are `bound`. Each page has room for two of the
// lines in `footnotes`.
pub fn typeset(words: [Text], layout: Layout, footnotes: [Text] = [], min_pages: Int = 0) -> Text {
  lines = lines_of(words, layout)
  needed = max(lines.size.ceil_div(layout.depth), footnotes.size.ceil_div(2))
  bound(List.filled_by(max(needed, min_pages), page => {
    "{share_of(lines, page, layout.depth)};{share_of(footnotes, page, 2)}"
  }))
}

fn share_of(lines: [Text], page: Int, depth: Int) -> Text {
  List.filled_by(depth, row => copy (lines.get(page * depth + row) else "")).join(";")
}

pub data Furniture { has_head: Bool, has_number: Bool }

// Five pages show where the heads and numbers are, and `last` follow them. A head has its page's
// number in it. `gap` respaces the text, so that no line of it is paired.
pub fn furnished(last: [Furniture], title: Str, gap: Str) -> Text {
  all = List.filled(5, Furniture { has_head: true, has_number: true }) + last
  pages = List.filled_by(all.size, at => {
    head = if at < 5 { "Manual" } else if all[at].has_head { "{title} {at + 1}" } else { "" }
    number = if all[at].has_number { "{at + 1}" } else { "" }
    "{head};;a{at}{gap} b;c{at}{gap} d;e{at}{gap} f;;{number}"
  })

  pages.join("|")
}

pub type PageCount = Int where 0 <= it <= 3
pub data Chapter { pages_after_first: PageCount, has_long_title: Bool }
pub type Chapters = List<Chapter> where 1 <= it.size <= 5

// Each title stands part of the way down its chapter's first page, between two rows of the others.
pub fn with_titles(chapters: [Chapter], titles: [Text]) -> Text {
  var pages = List<Text>()
  for at, chapter in chapters {
    pages.push(";;{titles[at]};;a{at};b{at}")
    for page in 0..chapter.pages_after_first {
      pages.push(List.filled_by(6, row => "c{at}.{page}.{row}").join(";"))
    }
  }

  pages.join("|")
}

// Sets 24 lines on pages of this depth, with a line of small type at the foot of one page.
pub fn with_small_type(depth: Int, page: Int) -> Text {
  lines = List.filled_by(24, at => "text of line {at}")
  var pages = lines.chunks(depth).map(rows => rows.join(";"))
  pages[page] += ";_one _small _last _line"
  pages.join("|")
}
