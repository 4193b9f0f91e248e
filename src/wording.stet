// Compares a passage word by word, whatever its line breaks, hyphenation and spacing.
import unicode
import ./alignment
import ./flow { Passage }
import ./lines { Letter, Word }
import ./pairing { BookLine, Pairing }

// `line` is an index into its edition's lines.
pub data PlacedWord { word: Word, line: Int, starts_line: Bool, ends_line: Bool }

// Neighboring words that went, and those that came in their place. One list may be empty. It
// `follows_on` from the edit before it if only a footnote's words come between them.
pub data Edit { removed: List<PlacedWord> = [], added: List<PlacedWord> = [], follows_on: Bool }

// A word that didn't change, by the index of its line in each edition.
pub data KeptWord { old_line: Int, new_line: Int }

pub data Comparison {
  edits: List<Edit> = [],
  kept: List<KeptWord> = [],
  ends_in_edit: Bool = false,  // only a footnote's words have been kept since the last edit
}

// A word as it's printed, which may be only a part of what was typed. `footnotes_before` is
// its line's, if that's a footnote.
data Part { placed: PlacedWord, footnotes_before: Int? }

// Parts that are compared as one. Each but the last may run on.
data Token { parts: List<Part> }

// Neighboring parts that have no match in the other edition.
data Unmatched { before: List<Part> = [], after: List<Part> = [] }

// Footnotes are compared apart from the text that flows past them. But small type at the foot of a
// page may be a quotation or a listing instead, so that's only done if fewer words then differ.
pub fn compare(pairing: Pairing, passage: Passage) -> Comparison {
  together = compare_in_order(pairing, passage)
  if together.edits.is_empty() { return together }
  (body, aside) = passage.split(pairing, line => line.role is not :body)
  if body.is_empty() or aside.is_empty() { return together }

  var apart = compare_in_order(pairing, body)
  Comparison { edits, kept, .. } = compare_in_order(pairing, aside)
  apart.edits += edits
  apart.kept += kept
  if apart.changed_word_count() < together.changed_word_count() { apart } else { together }
}

fn Comparison.changed_word_count(self) -> Int {
  @edits.sum(change => change.removed.size + change.added.size)
}

// At the end of a line, the "32-" of "32- and 64-bit" looks like half of a broken word. So a part
// that may run on is first taken along with the next, wherever it stands. That gives the same
// tokens however the lines are broken.
fn compare_in_order(pairing: Pairing, passage: Passage) -> Comparison {
  before = tokens_of(parts_in(pairing.before, passage.before), _ => false)
  after = tokens_of(parts_in(pairing.after, passage.after), _ => false)
  var comparison = Comparison {}
  comparison.add_matches(before, after, (edit found, unmatched) => found.look_closer(unmatched))
  comparison
}

// Compares again, a word at a time, what only differs when it's taken together. A hyphen, a dash or
// a slash ends its word if either edition has it before a space.
fn Comparison.look_closer(edit self, unmatched: Unmatched) {
  endings = Set.of(
    (unmatched.before + unmatched.after)
      .filter(part => may_run_on(part.placed.word) and not part.placed.ends_line)
      .map(part => part.placed.word)
  )
  if endings.is_empty() { return @add_edit(unmatched) }

  before = tokens_of(unmatched.before, word => endings.has(word))
  after = tokens_of(unmatched.after, word => endings.has(word))
  @add_matches(before, after, (edit found, rest) => found.add_edit(rest))
}

fn Comparison.add_matches(
  edit self,
  before: [Token],
  after: [Token],
  add_unmatched: fn(edit Comparison, Unmatched),
) {
  // A paragraph that's added may begin with the same word as the next. Its line breaks settle that.
  mismatches = alignment.mismatches(
    before.map(token => token.key()),
    after.map(token => token.key()),
    mismatch => {
      [mismatch.old_start, mismatch.old_end].all(at => is_between_lines(before, at))
        and [mismatch.new_start, mismatch.new_end].all(at => is_between_lines(after, at))
    },
  )

  var pending = Unmatched {}, old_at = 0, new_at = 0, next = 0
  while old_at < before.size or new_at < after.size {
    if mismatches.get(next) is some(mismatch) and mismatch.old_start == old_at {
      pending.add(before[old_at..mismatch.old_end], after[new_at..mismatch.new_end])
      (old_at, new_at, next) = (mismatch.old_end, mismatch.new_end, next + 1)
      continue
    }

    if before[old_at].may_have_reflowed_to(after[new_at]) {
      add_unmatched(edit self, replace(edit pending, Unmatched {}))
      @keep(before[old_at], after[new_at])
    } else {
      pending.add(before[old_at..=old_at], after[new_at..=new_at])
    }

    (old_at, new_at) = (old_at + 1, new_at + 1)
  }

  add_unmatched(edit self, pending)
}

fn is_between_lines(tokens: [Token], at: Int) -> Bool {
  at == tokens.size or tokens[at].parts[0].placed.starts_line
}

fn Unmatched.add(edit self, before: [Token], after: [Token]) {
  for token in before { @before += token.parts }
  for token in after { @after += token.parts }
}

// Every part of each token is recorded, so that no line is left unexplained.
fn Comparison.keep(edit self, was: Token, now: Token) {
  if was.parts[0].footnotes_before is none { @ends_in_edit = false }
  for part in 0..max(was.parts.size, now.parts.size) {
    @kept.push(KeptWord { old_line: was.line_of(part), new_line: now.line_of(part) })
  }
}

fn Comparison.add_edit(edit self, unmatched: Unmatched) {
  removed = unmatched.before.map(part => part.placed)
  added = unmatched.after.map(part => part.placed)
  if removed.is_empty() and added.is_empty() { return }
  follows_on = replace(edit @ends_in_edit, true)
  if unmatched.before is [was, ..] and unmatched.after is [now, ..] and was.is_cut_off_from(now) {
    @edits += [Edit { removed, follows_on }, Edit { added, follows_on: true }]
  } else {
    @edits.push(Edit { removed, added, follows_on })
  }
}

fn parts_in(lines: [BookLine], indexes: [Int]) -> List<Part> {
  var parts = List<Part>()
  for line in indexes {
    words = lines[line].line.words()
    last = words.size - 1
    footnotes_before = if lines[line].role is :footnote {
      some(lines[line].footnotes_before)
    } else {
      none
    }

    for at, word in take words {
      placed = PlacedWord { word, line, starts_line: at == 0, ends_line: at == last }
      parts.push(Part { placed, footnotes_before })
    }
  }

  parts
}

// A part that may run on is joined to the next, unless it `is_whole`.
fn tokens_of(take parts: List<Part>, is_whole: fn(Word) -> Bool) -> List<Token> {
  var tokens = List<Token>()
  for part in take parts {
    runs_on = tokens.last()?.parts.last() is some(last)
      and may_run_on(last.placed.word)
      and not (is_whole(last.placed.word) or last.is_cut_off_from(part))
    if not runs_on { tokens.push(Token { parts: [] }) }
    tokens[tokens.size - 1].parts.push(part)
  }

  tokens
}

// A line can be broken inside a word after a hyphen, a dash or a slash. One that stands alone is a
// word, such as a minus sign.
fn may_run_on(word: Word) -> Bool {
  word.letters is [_, .., last] and (is_hyphen(last) or last.char is '–' | '—' | '/')
}

const soft_hyphen = '\u{ad}'

fn is_hyphen(letter: Letter) -> Bool {
  letter.char is '-' | '\u{2010}' or letter.char == soft_hyphen
}

// Stays the same wherever the word is broken.
fn Token.key(self) -> List<Letter> {
  @parts.flat_map(part => part.placed.word.letters.filter(letter => not is_hyphen(letter)))
}

// If the token has fewer parts than that, this is the line of its last.
fn Token.line_of(self, part: Int) -> Int { @parts[min(part, @parts.size - 1)].placed.line }

// The body flows past an unchanged line of a footnote, but the words of a footnote can't.
fn Part.is_cut_off_from(self, other: Part) -> Bool {
  @footnotes_before is some(ours) and other.footnotes_before is some(theirs) and ours != theirs
}

fn Token.may_have_reflowed_to(self, other: Token) -> Bool {
  not @parts[0].is_cut_off_from(other.parts[0]) and @is_spelled_as(other)
}

// A hyphen at a break may be the typesetter's, may be inside a word or may end one, as in
// "compar-ison", "well-known" and "32- and". Any other hyphen or space has to be in both.
fn Token.is_spelled_as(self, other: Token) -> Bool {
  (ours, theirs) = (@letters(), other.letters())
  var i = 0, j = 0
  while i < ours.size or j < theirs.size {
    if ours.get(i) is some(one) and theirs.get(j) is some(twin) and one.may_be(twin) {
      (i, j) = (i + 1, j + 1)
    } else if ours.get(i)?.may_be_inserted == true {
      i += 1
    } else if theirs.get(j)?.may_be_inserted == true {
      j += 1
    } else {
      return false
    }
  }

  true
}

// What comes between a letter and the next in its token.
type Separator = nothing | space | line_break

data TokenLetter { letter: Letter, separator: Separator = :nothing, may_be_inserted: Bool = false }

fn TokenLetter.may_be(self, other: TokenLetter) -> Bool {
  @letter == other.letter
    and (@separator == other.separator
      or @separator is :line_break
      or other.separator is :line_break)
}

fn Token.letters(self) -> List<TokenLetter> {
  var letters = List<TokenLetter>()
  for at, part in @parts {
    for letter in part.placed.word.letters { letters.push(TokenLetter { letter }) }
    next = @parts.get(at + 1) else continue
    edit last = letters[letters.size - 1]
    ends_line = part.placed.ends_line
    last.separator = if ends_line { :line_break } else { :space }
    last.may_be_inserted = ends_line and may_be_hyphenated(part.placed.word, next.placed.word)
  }

  letters
}

// A typesetter may break a word with a soft hyphen anywhere, and with another hyphen only between
// two letters of an alphabet. It never adds a dash or a slash.
fn may_be_hyphenated(above: Word, below: Word) -> Bool {
  end = above.letters.size - 1
  last = above.letters[end]
  last.char == soft_hyphen
    or (is_hyphen(last)
      and is_alphabetic(stacks(above.letters[..end]).last())
      and is_alphabetic(stacks(below.letters).first()))
}

// Gathers the characters that are printed over each other. A combining mark that has a place of its
// own, as Hindi's vowel signs do, is left out, since it's part of its neighbor.
fn stacks(letters: [Letter]) -> List<List<Char>> {
  var found = List<List<Char>>()
  for letter in letters {
    if found.is_empty() or not letter.is_stacked { found.push([]) }
    found[found.size - 1].push(letter.char)
  }

  found.filter(stack => not stack.all(is_combining))
}

// Apart from any accents, the stack has letters and nothing else.
fn is_alphabetic(stack: [Char]?) -> Bool {
  bare = (stack else return false).filter(char => not is_accent(char))
  not bare.is_empty() and bare.all(unicode.is_letter)
}

// Unicode counts the accents from ˆ to ˏ as letters. A font with no accents makes do with
// punctuation, as in a slash through an o. A period or a comma may only be kerned under its letter,
// as in "N.Y.-based", so neither counts.
fn is_accent(char: Char) -> Bool {
  is_combining(char)
    or unicode.category(char) is :modifier_symbol
    or char is 'ˆ'..='ˏ' | '~' | '\'' | '"' | '/' | '_' | '°'
}

fn is_combining(char: Char) -> Bool {
  unicode.category(char) is :nonspacing_mark | :spacing_mark | :enclosing_mark
}
