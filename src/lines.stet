// Finds the lines and words among a page's marks. The books record neither, so they're told by
// their spacing. They only explain a change, and never decide which pages have changed.
import unicode
import ./fonts { Face }
import ./page { Glyph, Mark, Page }

// `size` is that of the largest font on the baseline. `glyphs` go from left to right, and there's
// at least one.
pub data Line { baseline: Int, size: Int, glyphs: List<Glyph> }

// `rise` is how far the letter is above its line's baseline. It `is_stacked` if it shares its place
// with the one before it, as a letter and its accent do. Either of those may come first.
pub data Letter { char: Char, face: Frozen<Face>, rise: Int, is_stacked: Bool }

pub data Word { letters: List<Letter> }

// How a line looks, wherever it's put. Each mark is measured from the line's left and baseline.
pub type Shape = List<(Int, Int, Char, Frozen<Face>)>

// Glyphs that have exactly the same y. `size` is that of the largest.
data Row { y: Int, size: Int, glyphs: [Glyph] }

// Returns the lines from top to bottom. A mark that was placed twice is in them once.
pub fn find(page: Page) -> List<Line> {
  var glyphs = page.sorted_by(glyph => glyph.mark)
  glyphs.dedup_by(glyph => glyph.mark)

  rows = glyphs.chunks_by(glyph => glyph.mark.y).map(row_of)
  mains = with_scripts(rows, nearby_mains(rows))
  indexes = List.filled_by(rows.size, at => at).sorted_by(at => mains[at])
  indexes.chunks_by(at => mains[at]).map(line => line_of(line.map(at => rows[at])))
}

// Groups the rows that are near each other. Returns, for each row, the main one of its group.
fn nearby_mains(rows: [Row]) -> List<Int> {
  var mains = List<Int>(), start = 0
  while start < rows.size {
    // A line's rows are measured from the one with the largest type, and then the most letters.
    var main = rows[start], end = start + 1
    while rows.get(end) is some(row) and is_on_same_line(main, row) {
      if (row.size, row.glyphs.size) > (main.size, main.glyphs.size) { main = row }
      end += 1
    }

    mains.grow_to(end, start + find_main(rows[start..end]))
    start = end
  }

  mains
}

// Gives each line its scripts: smaller type that's at least half its size, and is off its baseline
// by at most half its size. One that's midway between two lines is taken to be raised. Any other
// row stays with the main one of its group, wherever that goes.
fn with_scripts(rows: [Row], mains: [Int]) -> List<Int> {
  var hosts = List.filled<Int?>(rows.size, none)
  for host in Set.of(mains).keys().sorted_by(at => (-rows[at].size, -at)) {
    if hosts[host] is not none { continue }
    hosts[host] = host
    Row { y, size, .. } = rows[host]
    for step in [-1, 1] {
      var at = host + step
      while rows.get(at) is some(row) and 2 * (row.y - y).abs() <= size {
        if mains[at] == at and row.size >= size { break }  // This is another line.
        if hosts[at] is none and row.size < size <= 2 * row.size { hosts[at] = host }
        at += step
      }
    }
  }

  List.filled_by(rows.size, at => hosts[at] else hosts[mains[at]] else panic("a main has a host"))
}

fn row_of(glyphs: [Glyph]) -> Row {
  var size = 0
  for glyph in glyphs { size = max(size, Int(glyph.mark.face.size)) }
  Row { y: glyphs[0].mark.y, size, glyphs }
}

// Most superscripts and subscripts are off the baseline by less than their own size.
fn is_on_same_line(above: Row, below: Row) -> Bool {
  4 * (below.y - above.y) < 3 * min(above.size, below.size)
}

// A large symbol, such as a sum sign, often stands off the baseline. So text comes before size.
fn find_main(rows: [Row]) -> Int {
  rows.find_max_by(row => (row.has_text(), row.size, row.glyphs.size))
    else panic("a line has a row")
}

fn line_of(rows: [Row]) -> Line {
  main = rows[find_main(rows)]
  var glyphs = List<Glyph>()
  for row in rows { glyphs.extend(row.glyphs) }
  glyphs.sort_by(glyph => glyph.mark.x)
  Line { baseline: main.y, size: main.size, glyphs }
}

fn Row.has_text(self) -> Bool {
  @glyphs.any(glyph => unicode.is_letter(glyph.mark.letter) or glyph.mark.letter.is_digit())
}

pub fn Line.left(self) -> Int { @glyphs[0].mark.x }

pub fn Line.shape(self) -> Shape {
  @glyphs.map(glyph => {
    Mark { x, y, letter, face } = glyph.mark
    (x - @left(), y - @baseline, letter, face)
  })
}

pub fn Line.words(self) -> List<Word> {
  var words = List<Word>(), right_edge = @left()
  for at, glyph in @glyphs {
    mark = glyph.mark
    if words.is_empty() or is_word_space(mark.x - right_edge, mark.face) {
      words.push(Word { letters: [] })
    }

    words[words.size - 1].letters.push(Letter {
      char: mark.letter,
      face: mark.face,
      rise: @baseline - mark.y,
      is_stacked: @glyphs.get(at - 1) is some(previous) and are_stacked(previous, glyph),
    })

    right_edge = max(right_edge, Int(mark.x) + glyph.width)
  }

  words
}

// Kerning doesn't take one letter as far as the middle of another.
fn are_stacked(one: Glyph, other: Glyph) -> Bool {
  covers_middle(one, other) or covers_middle(other, one)
}

fn covers_middle(one: Glyph, other: Glyph) -> Bool {
  0 <= Int(other.mark.x) + other.width / 2 - one.mark.x < one.width
}

// Anything narrower than a sixth of the font's size is kerning.
fn is_word_space(gap: Int, face: Face) -> Bool { 6 * gap >= face.size }

pub fn Line.text(self) -> Text { @words().map(word => word.text()).join(" ") }

pub fn Word.text(self) -> Text {
  var text = ""
  for letter in @letters { text.push_char(letter.char) }
  text
}
