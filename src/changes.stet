// Works out why pages look different: which words changed, and which text only moved.
import ./accounts
import ./movement { Move }
import ./page { Page }
import ./pairing { Place }
import ./phrases { WordChange }
import ./run_ons
import ./ties { Ties }

pub data Changes {
  words: List<WordChange> = [],
  moves: List<Move> = [],
  reflowed: List<Place> = [],             // new lines that hold old words, broken or spaced anew
  carried: Map<(Int, Int), Int> = Map(),  // how many words reflowed from one page to another
  ties: Ties = Ties {},
}

pub fn find(before: [Page], after: [Page], changed_pages: [Int]) -> Changes {
  paired = pairing.pair_lines(before, after, changed_pages)
  account = accounts.choose(paired)
  words = account.edits.flat_map(change => phrases.word_changes(paired, change))
  moved = movement.find(paired, account)
  Changes {
    ties: ties.find(paired, words, moved, run_ons.find(paired, account.edits)),
    words,
    moves: moved.moves(paired),
    reflowed: moved.reflowed_places(paired),
    carried: moved.carried_counts(paired),
  }
}
