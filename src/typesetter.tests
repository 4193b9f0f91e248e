// Writes books for the tests, from the words of FORMAT.md.
import crc
import cursor
import leb128
import ./edition
import ./page { Page }

// A usual font has these letters, and each is half as wide as the font's size.
fn alphabet() -> List<Char> {
  List.filled_by(94, i => Char(u8(0x21 + i))) + "éж´ˇ²٣€ह–—\u{ad}\u{301}\u{93f}\u{2010}".char_list()
}

pub fn font(number: u64, name: Str, size: u32) -> List<u8> {
  font_with(number, name, size, alphabet().map(letter => (letter, size / 2)))
}

pub fn font_with(number: u64, name: Str, size: u32, widths: [(Char, u32)]) -> List<u8> {
  var out = List<u8>()
  leb128.put(edit out, number)
  cursor.put_length_prefixed(edit out, name)
  out.put_be32(size)
  leb128.put(edit out, u64(widths.size))
  for (letter, width) in widths {
    out.put_be32(u32(Int(letter)))
    out.put_be32(width)
  }

  out
}

pub fn usual_fonts() -> List<u8> {
  font(0, "Roman", 10) + font(1, "Italic", 10) + font(2, "Roman", 6) + font(4, "Symbol", 14)
}

pub const save: List<u8> = [4]
pub const restore: List<u8> = [5]

pub fn select(number: u64) -> List<u8> { command(1, number) }
pub fn right(distance: Int) -> List<u8> { command(2, leb128.zigzag(distance)) }
pub fn down(distance: Int) -> List<u8> { command(3, leb128.zigzag(distance)) }
pub fn set(letter: Char) -> List<u8> { command(6, u64(Int(letter))) }
pub fn put(letter: Char) -> List<u8> { command(7, u64(Int(letter))) }

fn command(byte: u8, operand: u64) -> List<u8> {
  var out: List<u8> = [byte]
  leb128.put(edit out, operand)
  out
}

// Sets each text as a line of Roman 10, with 12 between baselines and 4 between words. An empty
// text leaves a gap. Until the word ends, `/` switches to Italic, `^` to a superscript and `_` to a
// subscript, and `*` raises it by 3 and `↑` by 1. `~` is one more unit of space, and `<` is one
// less. `´` goes over the next letter, and `\` prints a slash. `$` is a large symbol, set below the
// baseline.
pub fn page_of(lines: [Str]) -> List<u8> {
  var out = List<u8>()
  for line in lines {
    out += down(12) + save
    for word in line.words() { out += word_of(word) + right(4) }
    out += restore
  }

  out
}

fn word_of(word: Str) -> List<u8> {
  var out = select(0), drop = 0
  for letter in word.chars {
    match letter {
      '/' => out += select(1)
      '~' => out += right(1)
      '<' => out += right(-1)
      '\\' => out += set('/')
      '$' => out += select(4) + down(2) + set(letter) + down(-2)
      '´' => out += put(letter)
      '*' => (out, drop) = (out + down(-3), drop - 3)
      '↑' => (out, drop) = (out + down(-1), drop - 1)
      '^' | '_' => {
        step = if letter == '^' { -4 } else { 2 }
        out += select(2) + down(step)
        drop += step
      }
      else => out += set(letter)
    }
  }

  out + down(-drop)
}

pub fn book_of(font_table: [u8], pages: [List<u8>]) -> List<u8> {
  var out = copy "BOOK\u{1}".bytes
  cursor.put_length_prefixed(edit out, font_table)
  leb128.put(edit out, u64(pages.size))
  for commands in pages { cursor.put_length_prefixed(edit out, commands) }
  out.put_be32(crc.crc32(0, out))
  out
}

// `|` separates pages, and `;` separates lines. An empty text has no pages.
pub fn book(text: Str) -> List<u8> {
  pages = if text.is_empty() { List<Str>() } else { text.split('|').list() }
  book_of(usual_fonts(), pages.map(page => page_of(page.split(';').list())))
}

pub fn resolved(text: Str) -> List<Page> { edition.read(book(text)).pages }
