import ./fonts as font_table
import ./typesetter { down, put, restore, right, save, select, set, usual_fonts }

fn run(commands: [u8]) -> Page { resolve(font_table.read_table(usual_fonts()), commands) }

fn listed(page: Page) -> List<Text> {
  page.map(glyph => {
    mark = glyph.mark
    "{mark.letter} {mark.face.name} {mark.face.size} at {mark.x},{mark.y}"
  })
}

test "a page, worked by hand" {
  commands: List<u8> = [1, 0, 3, 24, 'a', 4, 1, 2, 3, 7, '2', 5, 2, 6, 7, 0xb4, 1, 6, 0xe9, 1, '.']
  expect listed(run(commands)) == [
    "a Roman 10 at 0,12",
    "2 Roman 6 at 5,8",
    "´ Roman 6 at 8,12",
    "é Roman 6 at 8,12",
    ". Roman 6 at 11,12",
  ]
}

test "each bad command is named, with its offset" {
  expect run([1, 0, ' ']) fails BadCommand { offset: 2, problem: :unknown_command }
  expect run([1, 0, 2, 0x80]) fails BadCommand { offset: 2, problem: :bad_operand }
  expect run(select(3)) fails BadCommand { offset: 0, problem: :unknown_font }
  expect run("a") fails BadCommand { offset: 0, problem: :no_font }
  expect run(select(0) + set('ß')) fails BadCommand { offset: 2, problem: :unknown_letter }
  expect run(save + restore + restore) fails BadCommand { offset: 2, problem: :nothing_saved }
  expect run(save + save + restore) fails BadCommand { offset: 3, problem: :never_restored }
}

test "positions are exact to the ends of their range, and never wrap" {
  expect listed(run(select(0) + right(2147483647) + down(-2147483648) + put('a')))
    == ["a Roman 10 at 2147483647,-2147483648"]
  expect run(select(0) + right(2147483643) + set('a')) fails BadCommand {
    problem: :out_of_range,
    ..,
  }

  expect run(down(each(-2147483649, 1 << 32, Int.max_value(), Int.min_value()))) fails BadCommand {
    problem: :out_of_range,
    ..,
  }
}

type Step = use_small(Bool) | go(i16, i16) | letter(advances: Bool) | group(List<Step>)

// The model keeps no stack. A group is a recursive call, which is given a copy of the position.
data Model { commands: List<u8>, marks: List<Text> = [], size: Int = 10 }

fn Model.follow(edit self, steps: [Step], start_x: Int, start_y: Int) {
  var x = start_x, y = start_y
  for step in steps {
    match step {
      :use_small(is_small) => {
        @commands += select(if is_small { 2 } else { 0 })
        @size = if is_small { 6 } else { 10 }
      }
      :go(across, below) => {
        @commands += right(across) + down(below)
        x += across
        y += below
      }
      :letter(advances) => {
        @commands += if advances { set('a') } else { put('a') }
        @marks.push("a Roman {@size} at {x},{y}")
        if advances { x += @size / 2 }
      }
      :group(inner) => {
        @commands += save
        @follow(inner, x, y)
        @commands += restore
      }
    }
  }
}

test "letters land where a simple model puts them" (steps: List<Step>) {
  var model = Model { commands: select(0) }
  model.follow(steps, 0, 0)
  expect listed(run(model.commands)) == model.marks
}

test "a letter has to be a Unicode character" {
  expect run([1, 0, 6, 0x80, 0xb0, 3]) fails BadCommand { offset: 2, problem: :unknown_letter }
  expect run([1, 0, 6, 0xe1, 0x80, 0x80, 0x80, 0x10]) fails BadCommand {
    offset: 2,
    problem: :bad_operand,
  }
}
