// Finds the lines and words among a page's marks. The books record neither, so they're told by
// their spacing. They only explain a change, and never decide which pages have changed.
import unicode
import ./fonts { Face }
import ./page { Glyph, Mark, Page }

// `size` is that of the largest font on the baseline. `glyphs` go from left to right, and there's
// at least one.
pub data Line { baseline: Int, size: Int, glyphs: List<Glyph> }

// `rise` is how far the letter is above its line's baseline. It `is_stacked` if it shares its place
// with the one before it, as a letter and its accent do. Either of those may come first.
pub data Letter { char: Char, face: Frozen<Face>, rise: Int, is_stacked: Bool }

pub data Word { letters: List<Letter> }

// How a line looks, wherever it's put. Each mark is measured from the line's left and baseline.
pub type Shape = List<(Int, Int, Char, Frozen<Face>)>

// Glyphs that have exactly the same y, so no two rows of a page do. `size` is that of the largest.
data Row { y: Int, size: Int, glyphs: [Glyph] }

// Rows that are near each other, which make a line unless some of them are another's scripts.
data Group { rows: [Row], main: Row }

// Returns the lines from top to bottom. A mark that was placed twice is in them once.
//
// A line is a group of rows that are near each other, with its scripts: the smaller type that may
// stand further off. A script leaves its own group. If it was the main row there, the rows that
// aren't scripts themselves follow it.
pub fn find(page: Page) -> List<Line> {
  var glyphs = page.sorted_by(glyph => glyph.mark)
  glyphs.dedup_by(glyph => glyph.mark)
  rows = glyphs.chunks_by(glyph => glyph.mark.y).map(row_of)
  groups = groups_of(rows)
  scripts = scripts_among(rows, groups.map(group => group.main))

  var by_line = Map<Int, List<Row>>()
  for group in groups {
    line_y = scripts.get(group.main.y) else group.main.y
    for row in group.rows {
      by_line.get_or_insert(scripts.get(row.y) else line_y, []).push(row)
    }
  }

  by_line.keys().sorted().map(y => line_of(by_line[y]))
}

fn row_of(glyphs: [Glyph]) -> Row {
  var size = 0
  for glyph in glyphs { size = max(size, Int(glyph.mark.face.size)) }
  Row { y: glyphs[0].mark.y, size, glyphs }
}

fn groups_of(rows: [Row]) -> List<Group> {
  var groups = List<Group>(), start = 0
  while start < rows.size {
    // The next row is measured from the largest so far, even a symbol, since that reaches furthest.
    var largest = rows[start], end = start + 1
    while rows.get(end) is some(row) and is_near(largest, row) {
      if (row.size, row.glyphs.size) > (largest.size, largest.glyphs.size) { largest = row }
      end += 1
    }

    groups.push(Group { rows: rows[start..end], main: main_row(rows[start..end]) })
    start = end
  }

  groups
}

// They're nearer than three quarters of the smaller type's size.
fn is_near(above: Row, below: Row) -> Bool {
  4 * (below.y - above.y) < 3 * min(above.size, below.size)
}

// The main row has the largest letters or digits. A large symbol, such as a sum sign, often stands
// off the baseline, so text comes before size.
fn main_row(rows: [Row]) -> Row {
  rows.max_by(row => (row.has_text(), row.size, row.glyphs.size)) else panic("a line has a row")
}

// Maps the y of each script to the y of the main row that it belongs to. If it fits two, that's the
// larger, or else the lower. A script has no scripts of its own.
fn scripts_among(rows: [Row], mains: [Row]) -> Map<Int, Int> {
  main_ys = Set.of(mains.map(main => main.y))
  var scripts = Map<Int, Int>()
  for main in mains.sorted_by(row => (-row.size, -row.y)) {
    if scripts.has(main.y) { continue }
    for row in rows_around(main, rows, main_ys) {
      if is_script_size(row, main) and not scripts.has(row.y) { scripts[row.y] = main.y }
    }
  }

  scripts
}

// It's smaller than the main row, but at least half its size.
fn is_script_size(row: Row, main: Row) -> Bool { row.size < main.size <= 2 * row.size }

// Returns the rows that stand where the main row's scripts could.
fn rows_around(main: Row, rows: [Row], main_ys: Set<Int>) -> [Row] {
  var start = rows.partition_point(row => row.y < main.y), end = start + 1
  while rows.get(start - 1) is some(row) and is_in_reach(row, main, main_ys) { start -= 1 }
  while rows.get(end) is some(row) and is_in_reach(row, main, main_ys) { end += 1 }
  rows[start..end]
}

// It's off the main row by at most half that one's size, and isn't another main row as large.
fn is_in_reach(row: Row, main: Row, main_ys: Set<Int>) -> Bool {
  2 * (row.y - main.y).abs() <= main.size and not (row.size >= main.size and main_ys.has(row.y))
}

// Its main row may not be its group's, as when a symbol's scripts are the line's only letters.
fn line_of(rows: [Row]) -> Line {
  main = main_row(rows)
  var glyphs = List<Glyph>()
  for row in rows { glyphs.extend(row.glyphs) }
  glyphs.sort_by(glyph => glyph.mark.x)
  Line { baseline: main.y, size: main.size, glyphs }
}

fn Row.has_text(self) -> Bool {
  @glyphs.any(glyph => unicode.is_letter(glyph.mark.letter) or glyph.mark.letter.is_digit())
}

pub fn Line.left(self) -> Int { @glyphs[0].mark.x }

pub fn Line.shape(self) -> Shape {
  @glyphs.map(glyph => {
    Mark { x, y, letter, face } = glyph.mark
    (x - @left(), y - @baseline, letter, face)
  })
}

pub fn Line.words(self) -> List<Word> {
  var words = List<Word>(), right_edge = @left()
  for at, glyph in @glyphs {
    mark = glyph.mark
    if words.is_empty() or is_word_space(mark.x - right_edge, mark.face) {
      words.push(Word { letters: [] })
    }

    words[words.size - 1].letters.push(Letter {
      char: mark.letter,
      face: mark.face,
      rise: @baseline - mark.y,
      is_stacked: @glyphs.get(at - 1) is some(previous) and are_stacked(previous, glyph),
    })

    right_edge = max(right_edge, Int(mark.x) + glyph.width)
  }

  words
}

// Kerning doesn't take one letter as far as the middle of another.
fn are_stacked(one: Glyph, other: Glyph) -> Bool {
  covers_middle(one, other) or covers_middle(other, one)
}

fn covers_middle(one: Glyph, other: Glyph) -> Bool {
  0 <= Int(other.mark.x) + other.width / 2 - one.mark.x < one.width
}

// Anything narrower than a sixth of the font's size is kerning.
fn is_word_space(gap: Int, face: Face) -> Bool { 6 * gap >= face.size }

pub fn Line.text(self) -> Text { @words().map(word => word.text()).join(" ") }

pub fn Word.text(self) -> Text {
  var text = ""
  for letter in @letters { text.push_char(letter.char) }
  text
}
