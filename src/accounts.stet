// Chooses between accounts of how one edition became the other. They differ in which of the lines
// that look alike they take to be the same text.
import ./coincidences
import ./flow { LinePair }
import ./pairing { Pairing }
import ./repeated_pages
import ./wording { Edit, KeptWord }

pub data Account {
  pairs: List<LinePair>,      // the lines that are the same text
  edits: List<Edit> = [],     // the words of the other lines that changed
  kept: List<KeptWord> = [],  // and those that didn't
}

// There are three accounts, and the first of these that qualifies is chosen:
// 1. `through` parts the pairs that may be coincidences, even on repeated pages that look the same.
//    It has to say less than `as_paired`, and hide no correction on those pages. If anything there
//    goes unreported, it also has to have fewer changed words than the one that's chosen otherwise.
// 2. `around` only parts such pairs on changed pages. It has to say less than `as_paired`, and is
//    only tried if `through` does too.
// 3. `as_paired` trusts every pair, since among repeated words even a doubted one may be right.
pub fn choose(paired: Pairing) -> Account {
  as_paired = account_of(paired)
  through = without_coincidences(paired, repeated_pages.find(paired), to_beat: as_paired)
    else return as_paired
  unreported = repeated_pages.unreported(paired, through.edits)
  if unreported is :nothing { return through }

  around = without_coincidences(paired, Set(), to_beat: as_paired)
  otherwise = around else as_paired
  is_needed = through.word_count(paired) < otherwise.word_count(paired)
  if unreported is :harmless and is_needed { through } else { otherwise }
}

// Returns none unless parting the doubted pairs makes less differ.
fn without_coincidences(paired: Pairing, passable: Set<Int>, to_beat: Account) -> Account? {
  doubted = coincidences.find(paired, passable)
  if doubted.is_empty() { return none }
  account = account_of(paired.without(doubted))
  if account.extent(paired) < to_beat.extent(paired) { account } else { none }
}

fn account_of(paired: Pairing) -> Account {
  followed = flow.follow(paired)
  var account = Account { pairs: followed.pairs }
  for passage in followed.passages {
    comparison = wording.compare(paired, passage)
    account.edits += take comparison.edits
    account.kept += take comparison.kept
  }

  account
}

// How much it says has changed, with what counts most first.
fn Account.extent(self, paired: Pairing) -> (Int, Int, Int) {
  (@word_count(paired), @pairs.count(pair => not pair.is_in_order), @edits.size)
}

// A word that's out of order counts twice, as if it was removed and added.
fn Account.word_count(self, paired: Pairing) -> Int {
  strays = @pairs.filter(pair => not pair.is_in_order)
  @edits.sum(change => change.removed.size + change.added.size)
    + 2 * strays.sum(pair => paired.after[pair.new_index].line.words().size)
}
