// Runs a page's commands, to find where its letters land.
must only panic explicitly

import cursor
import ./fonts { Face, Font, Fonts }

// One letter's ink on a page. Marks sort from top to bottom, and then from left to right.
pub data Mark { y: i32, x: i32, letter: Char, face: Frozen<Face> }

Mark is Ordered

// A mark, with the room that its font gives it. The width can't be seen, but it shows where a word
// ends.
pub data Glyph { mark: Mark, width: u32 }

// A page's glyphs, in the order that they were placed.
pub type Page = List<Glyph>

pub table Problem | message: Str {
  unknown_command | "there's no such command"
  bad_operand     | "the command is cut short, or its number is too large"
  unknown_font    | "the font table has no such font"
  no_font         | "a letter is placed before any font is selected"
  unknown_letter  | "the font has no such letter"
  out_of_range    | "the position doesn't fit in 32 bits"
  nothing_saved   | "a position is restored, but none is saved"
  never_restored  | "the page ends with a position still saved"
}

// `offset` counts bytes from the start of the page's commands.
pub data BadCommand { offset: Size, problem: Problem }

type Command = select(Size) | right(Int) | down(Int) | save | restore | set(Char) | put(Char)
data Position { x: i32 = 0, y: i32 = 0 }

data Machine {
  position: Position = Position {},
  saved: List<Position> = [],
  font: read Font? = none,
  placed: Page = [],
}

pub fn resolve(fonts: Fonts, commands: [u8]) -> Page fails BadCommand {
  var input = cursor.new(commands), machine = Machine {}
  while not input.is_at_end() {
    offset = input.position()
    machine.run(read_command(edit input), fonts) catch e {
      fail match e {
        Problem(problem) => BadCommand { offset, problem }
        cursor.Error(_) => BadCommand { offset, problem: :bad_operand }
      }
    }
  }

  if not machine.saved.is_empty() {
    fail BadCommand { offset: commands.size, problem: :never_restored }
  }

  take machine.placed
}

fn read_command(edit input: cursor.Cursor) -> Command {
  byte = input.u8()
  match byte {
    0x01 => :select(input.varint_size())
    0x02 => :right(input.zigzag_varint())
    0x03 => :down(input.zigzag_varint())
    0x04 => :save
    0x05 => :restore
    0x06 => :set(read_letter(edit input))
    0x07 => :put(read_letter(edit input))
    0x21..=0x7e => :set(Char(byte))
    else => fail Problem.unknown_command
  }
}

fn read_letter(edit input: cursor.Cursor) -> Char {
  code_point = u32.of(input.varint()) else fail Problem.bad_operand
  Char.of(code_point) else fail Problem.unknown_letter
}

fn Machine.run(edit self, command: Command, fonts: Fonts) {
  from fonts

  match command {
    :select(number) => @font = fonts.get(number) else fail Problem.unknown_font
    :right(distance) => @position.x = moved(@position.x, distance)
    :down(distance) => @position.y = moved(@position.y, distance)
    :save => @saved.push(@position)
    :restore => @position = @saved.pop() else fail Problem.nothing_saved
    :put(letter) => _ = @place(letter)
    :set(letter) => {
      width = @place(letter)
      @position.x = moved(@position.x, width)
    }
  }
}

// Returns the letter's width.
fn Machine.place(edit self, letter: Char) -> u32 {
  font = @font else fail Problem.no_font
  width = font.widths.get(letter) else fail Problem.unknown_letter
  @placed.push(Glyph {
    mark: Mark { y: @position.y, x: @position.x, letter, face: font.face },
    width,
  })

  width
}

fn moved(from: i32, distance: Int) -> i32 fails Problem {
  // A move is exact, or else it's refused. It never wraps around.
  claim succeeds == (-(1 << 31) <= from + distance < (1 << 31))
  claim if succeeds { result == from + distance }

  i32.of(i128(from) + distance) else fail Problem.out_of_range
}
