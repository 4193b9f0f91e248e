// Runs a page's commands, to find where its letters land.
must only panic explicitly

import cursor
import leb128
import ./fields { after_varint, has_varint }
import ./fonts { Face, Font, Fonts }

// One letter's ink on a page. Marks sort from top to bottom, and then from left to right.
pub data Mark { y: i32, x: i32, letter: Char, face: Frozen<Face> }

Mark is Ordered

// A mark, with the room that its font gives it. The width can't be seen, but it shows where a word
// ends.
pub data Glyph { mark: Mark, width: u32 }

// A page's glyphs, in the order that they were placed.
pub type Page = List<Glyph>

pub table Problem | message: Str {
  unknown_command | "there's no such command"
  bad_operand     | "the command is cut short, or its number is too large"
  unknown_font    | "the font table has no such font"
  no_font         | "a letter is placed before any font is selected"
  unknown_letter  | "the font has no such letter"
  out_of_range    | "the position doesn't fit in 32 bits"
  nothing_saved   | "a position is restored, but none is saved"
  never_restored  | "the page ends with a position still saved"
}

// `offset` counts bytes from the start of the page's commands.
pub data BadCommand { offset: Size, problem: Problem }

type Command = select(Size) | right(Int) | down(Int) | save | restore | set(Char) | put(Char)
data Position { x: i32 = 0, y: i32 = 0 }

data Machine {
  position: Position = Position {},
  saved: List<Position> = [],
  font: read Font? = none,
  placed: Page = [],
}

pub fn resolve(fonts: Fonts, commands: [u8]) -> Page fails BadCommand {
  claim succeeds == (ink_of(fonts, commands) is not none)
  claim if succeeds { ink_of(fonts, commands) == result }

  var input = cursor.new(commands), machine = Machine {}
  while not input.is_at_end() {
    invariant ink_from(fonts, input.rest, machine.pen()) == ink_of(fonts, commands)

    offset = input.position()
    machine.run(read_command(edit input), fonts) catch e {
      fail match e {
        Problem(problem) => BadCommand { offset, problem }
        cursor.Error(_) => BadCommand { offset, problem: :bad_operand }
      }
    }
  }

  if not machine.saved.is_empty() {
    fail BadCommand { offset: commands.size, problem: :never_restored }
  }

  take machine.placed
}

fn read_command(edit input: cursor.Cursor) -> Command {
  claim succeeds == (first_command(old input.rest) is not none)
  claim if succeeds {
    first_command(old input.rest) == result and input.rest == after_command(old input.rest)
  }

  byte = input.u8()
  match byte {
    0x01 => :select(input.varint_size())
    0x02 => :right(input.zigzag_varint())
    0x03 => :down(input.zigzag_varint())
    0x04 => :save
    0x05 => :restore
    0x06 => :set(read_letter(edit input))
    0x07 => :put(read_letter(edit input))
    0x21..=0x7e => :set(Char(byte))
    else => fail Problem.unknown_command
  }
}

fn read_letter(edit input: cursor.Cursor) -> Char {
  code_point = u32.of(input.varint()) else fail Problem.bad_operand
  Char.of(code_point) else fail Problem.unknown_letter
}

fn Machine.run(edit self, command: Command, fonts: Fonts) {
  from fonts

  claim succeeds == ((old self).pen().after(command, fonts) is not none)
  claim if succeeds {
    identical((old self).pen().after(command, fonts), some(@pen()))
  }

  match command {
    :select(number) => @font = fonts.get(number) else fail Problem.unknown_font
    :right(distance) => @position.x = moved(@position.x, distance)
    :down(distance) => @position.y = moved(@position.y, distance)
    :save => @saved.push(@position)
    :restore => @position = @saved.pop() else fail Problem.nothing_saved
    :put(letter) => _ = @place(letter)
    :set(letter) => {
      width = @place(letter)
      @position.x = moved(@position.x, width)
    }
  }
}

// Returns the letter's width.
fn Machine.place(edit self, letter: Char) -> u32 {
  font = @font else fail Problem.no_font
  width = font.widths.get(letter) else fail Problem.unknown_letter
  @placed.push(Glyph {
    mark: Mark { y: @position.y, x: @position.x, letter, face: font.face },
    width,
  })

  width
}

fn moved(from: i32, distance: Int) -> i32 fails Problem {
  // A move is exact, or else it's refused. It never wraps around.
  claim succeeds == (-(1 << 31) <= from + distance < (1 << 31))
  claim if succeeds { result == from + distance }

  i32.of(i128(from) + distance) else fail Problem.out_of_range
}

// What FORMAT.md says that a page's commands print. It's none if they break one of its rules.
pub spec fn ink_of(fonts: Fonts, commands: [u8]) -> List<Glyph>? {
  ink_from(fonts, commands, Pen { x: 0, y: 0, font: none, saved: [], ink: [] })
}

// Where the commands so far have left things.
spec data Pen { x: i32, y: i32, font: Font?, saved: List<Position>, ink: List<Glyph> }

spec fn ink_from(fonts: Fonts, commands: [u8], pen: Pen) -> List<Glyph>? {
  decreases commands.size

  if commands.is_empty() {
    return if pen.saved.is_empty() { some(pen.ink) } else { none }
  }

  next = try pen.after(try first_command(commands), fonts)
  ink_from(fonts, after_command(commands), next)
}

spec fn first_command(commands: [u8]) -> Command? {
  byte = try commands.first()
  if has_operand(byte) and not has_varint(commands[1..]) { return none }
  operand = leb128.first(commands[1..])
  match byte {
    0x01 => Command.select(try Size.of(operand))
    0x02 => Command.right(signed(operand))
    0x03 => Command.down(signed(operand))
    0x04 => Command.save
    0x05 => Command.restore
    0x06 => Command.set(try Char.of(try u32.of(operand)))
    0x07 => Command.put(try Char.of(try u32.of(operand)))
    0x21..=0x7e => Command.set(Char(byte))
    else => none
  }
}

spec fn after_command(commands: [u8]) -> [u8] {
  byte = commands.first() else return []
  if has_operand(byte) { after_varint(commands[1..]) } else { commands[1..] }
}

spec fn has_operand(byte: u8) -> Bool { byte is 0x01 | 0x02 | 0x03 | 0x06 | 0x07 }

// Counts 0, -1, 1, -2, 2 and so on.
spec fn signed(operand: u64) -> Int {
  if operand % 2 == 0 { Int(operand / 2) } else { -Int(operand / 2) - 1 }
}

spec fn Pen.after(self, command: Command, fonts: Fonts) -> Pen? {
  match command {
    :select(number) => Pen { ..self, font: try fonts.get(number) }
    :right(distance) => @moved_to(@x + distance, @y)
    :down(distance) => @moved_to(@x, @y + distance)
    :save => Pen { ..self, saved: @saved + [Position { x: @x, y: @y }] }
    :restore => {
      last = try @saved.last()
      Pen { ..self, x: last.x, y: last.y, saved: @saved[..@saved.size - 1] }
    }
    :put(letter) => Pen { ..self, ink: @ink + [try @glyph(letter)] }
    :set(letter) => {
      glyph = try @glyph(letter)
      Pen { ..self, ink: @ink + [glyph] }.moved_to(Int(@x) + glyph.width, @y)
    }
  }
}

spec fn Pen.moved_to(self, x: Int, y: Int) -> Pen? {
  Pen { ..self, x: try i32.of(x), y: try i32.of(y) }
}

spec fn Pen.glyph(self, letter: Char) -> Glyph? {
  font = try @font
  Glyph { mark: Mark { x: @x, y: @y, letter, face: font.face }, width: try font.widths.get(letter) }
}

spec fn Machine.pen(self) -> Pen {
  Pen { x: @position.x, y: @position.y, font: @font, saved: @saved, ink: @placed }
}
