import ./fonts as font_table
import ./page { resolve }
import ./typesetter { down, font, page_of, put, right, select, usual_fonts }

fn lines_in(commands: [u8]) -> List<Line> {
  find(resolve(font_table.read_table(usual_fonts() + font(3, "Roman", 36)), commands))
}

fn texts(commands: [u8]) -> List<Text> { lines_in(commands).map(line => line.text()) }

test "a blank page has no lines" { expect texts(down(12)).is_empty() }

test "a gap of a sixth of the font's size ends a word, and kerning doesn't" {
  expect texts(page_of(["A~V A~~V", "", "an /italic word"])) == ["AV A V", "an italic word"]
  expect texts(concat([select(2), "a", right(1), "b"])) == ["a b"]
}

test "lines are in reading order, whatever order the letters were placed in" {
  expect texts(concat([select(0), down(24), right(20), "c", down(-12), "b", right(-30), "a"]))
    == ["a b", "c"]
}

test "superscripts and subscripts belong to their line" {
  lines = lines_in(page_of(["a_i", "x^22 + y_j"]))
  expect lines.map(line => line.text()) == ["ai", "x22 + yj"]
  expect lines[1].words()[0].letters.map(letter => letter.rise) == [0, 4, 4]
}

test "a large initial doesn't swallow the line above its baseline" {
  commands = concat([select(0), right(18), "he", down(12), right(-28), select(3), "T"])
  expect texts(commands) == ["he", "T"]
}

test "a letter that's struck twice in one place is read once" {
  expect texts(concat([select(0), put('a'), "ab"])) == ["ab"]
}

test "every mark is in exactly one line" (steps: List<(i8, i8, Bool)>) {
  var commands = List<u8>()
  for (x, y, is_small) in steps {
    commands += select(if is_small { 2 } else { 0 }) + right(x) + down(y % 8) + put('a')
  }

  var marks =
    resolve(font_table.read_table(usual_fonts()), commands).map(glyph => glyph.mark).sorted()
  marks.dedup()
  expect lines_in(commands).flat_map(line => line.glyphs.map(glyph => glyph.mark)).sorted() == marks
}

type SmallSize = Int where 1 <= it <= 19
type Offset = Int where -10 <= it <= 10
data Script { is_on_second_line: Bool, size: SmallSize, offset: Offset }

// Each font's number is its size.
fn lines_of_marks(marks: [(Char, Int, Int)]) -> List<Line> {
  var commands = List<u8>()
  for (letter, size, y) in marks {
    commands += select(u64(size)) + down(y) + put(letter) + down(-y) + right(20)
  }

  fonts = List.filled_by(20, at => font(u64(at + 1), "Roman", u32(at + 1))).join([])
  find(resolve(font_table.read_table(fonts), commands))
}

test "smaller type is in a line exactly when it's near it, or is within half its size" {
  (size, offset) = (each(1..20), each(-20..=20))
  is_near = 4 * offset.abs() < 3 * size
  is_script = size >= 10 and offset.abs() <= 10
  expect lines_of_marks([('a', 20, 0), ('2', size, offset)]).map(line => line.baseline)
    == if is_near or is_script { [0] } else { [0, offset].sorted() }
}

test "a script belongs to its line, whatever other small type is around it" (
  scripts: List<Script>,
) {
  var marks: List<(Char, Int, Int)> = [('a', 20, 0), ('b', 20, 24)]
  for script in scripts {
    marks.push(
      (
        if script.is_on_second_line { 'B' } else { 'A' },
        script.size,
        script.offset + (if script.is_on_second_line { 24 } else { 0 }),
      )
    )
  }

  for line in lines_of_marks(marks) {
    for glyph in line.glyphs {
      if glyph.mark.face.size < 10 { continue }
      expect line.baseline == if glyph.mark.letter is 'a' | 'A' { 0 } else { 24 }
    }
  }
}

test "a script that's midway between two lines goes with the lower one" {
  lines = lines_of_marks([('a', 10, 0), ('b', 10, 10), ('2', 6, 5)])
  expect lines.map(line => line.glyphs.size) == [1, 2]
}

test "a line's baseline is that of its letters, even if they're a symbol's scripts" {
  expect lines_of_marks([('+', 20, 0), ('n', 10, 10)]).map(line => line.baseline) == [10]
}

test "a line with very many baselines is found quickly" {
  commands = select(0) + (put('a') + down(1)).repeat(100_000)
  found = find(resolve(font_table.read_table(font(0, "Huge", 1 << 30)), commands))
  expect found.map(line => line.glyphs.size) == [100_000]
}
