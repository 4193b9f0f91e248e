// Compares a passage word by word, whatever its line breaks, hyphenation and spacing.
import diff
import ./flow { Passage }
import ./lines { Letter, Word }
import ./pairing { BookLine, Pairing }

// `line` is an index into its edition's lines.
pub data PlacedWord { word: Word, line: Int }

// Neighboring words that went, and those that came in their place. One list may be empty.
pub data Edit { removed: List<PlacedWord> = [], added: List<PlacedWord> = [] }

// A word that didn't change, by the index of its line in each edition.
pub data KeptWord { old_line: Int, new_line: Int }

pub data Comparison { edits: List<Edit> = [], kept: List<KeptWord> = [] }

// A whole word. It has several parts if it was broken by a hyphen at the end of a line.
data Token { parts: List<PlacedWord> }

pub fn compare(pairing: Pairing, passage: Passage) -> Comparison {
  before = tokens_in(pairing.before, passage.before)
  after = tokens_in(pairing.after, passage.after)
  var comparison = Comparison {}, pending = Edit {}
  for change in diff.items(before.map(token => token.key()), after.map(token => token.key())) {
    match change {
      :removed(at) => pending.removed += before[at].parts
      :added(at) => pending.added += after[at].parts
      :same(old_at, new_at) => if before[old_at].is_spelled_as(after[new_at]) {
        comparison.add_edit(replace(edit pending, Edit {}))
        comparison.keep(before[old_at], after[new_at])
      } else {
        pending.removed += before[old_at].parts
        pending.added += after[new_at].parts
      }
    }
  }

  comparison.add_edit(pending)
  comparison
}

// Every part of each token is recorded, so that no line is left unexplained.
fn Comparison.keep(edit self, was: Token, now: Token) {
  for part in 0..max(was.parts.size, now.parts.size) {
    @kept.push(KeptWord { old_line: was.line_of(part), new_line: now.line_of(part) })
  }
}

fn Comparison.add_edit(edit self, take change: Edit) {
  if not (change.removed.is_empty() and change.added.is_empty()) { @edits.push(change) }
}

fn tokens_in(lines: [BookLine], indexes: [Int]) -> List<Token> {
  var tokens = List<Token>(), is_broken = false
  for line in indexes {
    words = lines[line].line.words()
    for at, word in words {
      if not is_broken { tokens.push(Token { parts: [] }) }
      tokens[tokens.size - 1].parts.push(PlacedWord { word, line })
      is_broken = at == words.size - 1 and ends_in_hyphen(word)
    }
  }

  tokens
}

// A hyphen that stands alone is a dash or a minus sign.
fn ends_in_hyphen(word: Word) -> Bool { word.letters is [_, .., last] and is_hyphen(last) }

fn is_hyphen(letter: Letter) -> Bool { letter.char is '-' | '\u{2010}' }

// Stays the same wherever the word is broken.
fn Token.key(self) -> List<Letter> {
  @parts.flat_map(part => part.word.letters.filter(letter => not is_hyphen(letter)))
}

// If the token has fewer parts than that, this is the line of its last.
fn Token.line_of(self, part: Int) -> Int { @parts[min(part, @parts.size - 1)].line }

// A hyphen at a break may or may not belong to the word, as in "well-known" and "compar-ison". Any
// other hyphen has to be in both.
fn Token.is_spelled_as(self, other: Token) -> Bool {
  (ours, theirs) = (@letters(), other.letters())
  var i = 0, j = 0
  while i < ours.size or j < theirs.size {
    if ours.get(i) is some(one) and theirs.get(j)?.letter == one.letter {
      (i, j) = (i + 1, j + 1)
    } else if ours.get(i)?.is_at_break == true {
      i += 1
    } else if theirs.get(j)?.is_at_break == true {
      j += 1
    } else {
      return false
    }
  }

  true
}

data TokenLetter { letter: Letter, is_at_break: Bool }

fn Token.letters(self) -> List<TokenLetter> {
  var letters = List<TokenLetter>()
  for part in @parts {
    if edit letters.last() is some(hyphen) { hyphen.is_at_break = true }
    for letter in part.word.letters { letters.push(TokenLetter { letter, is_at_break: false }) }
  }

  letters
}
