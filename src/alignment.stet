// Finds where two lists of words differ. A plain diff looks for the fewest changes, so it may find
// the words that follow a long addition scattered through it. It also cuts corners once there are
// many changes. So its answer is weighed against one that's built on the long runs that both share.
import diff
import ./order

// A stretch of each list that has no match in the other, or none so far. One may be empty.
pub data Mismatch { old_start: Int, old_end: Int, new_start: Int, new_end: Int }

// The lengths of the runs that are looked for, from the surest down.
const run_lengths: List<Int> = [32, 8, 3]

// Each mismatch counts as this many changed words, since a word or two may match by chance.
const mismatch_cost = 4

// It takes this many more mismatches to show that a diff owes its fewer changed words to chance.
const scattered_mismatches = 10

// Returns the mismatches in order. The words between them are the same in both lists. If an
// addition or a cut could stand in several places, it's put in the last that `is_preferred`.
pub fn mismatches<T: Key + Copy + Owned>(
  take before: List<T>,
  take after: List<T>,
  is_preferred: fn(Mismatch) -> Bool,
) -> List<Mismatch> {
  var ids = Map<T, Int>()
  texts = Texts { before: ids_of(before, edit ids), after: ids_of(after, edit ids) }
  whole = Mismatch {
    old_start: 0,
    old_end: texts.before.size,
    new_start: 0,
    new_end: texts.after.size,
  }

  plain = texts.diffed(whole)
  built = texts.between_runs(whole, run_lengths)
  var found = if is_better(built, plain) { built } else { plain }
  for at in 0..found.size {
    first = found.get(at - 1)?.old_end else 0
    last = found.get(at + 1)?.old_start else whole.old_end
    found[at] = texts.settled(found[at], first, last, is_preferred)
  }

  found
}

fn ids_of<T: Key + Copy + Owned>(take words: List<T>, edit ids: Map<T, Int>) -> List<Int> {
  var found = List<Int>()
  for word in take words {
    unused_id = ids.size
    found.push(ids.get_or_insert(word, unused_id))
  }

  found
}

fn is_better(built: [Mismatch], plain: [Mismatch]) -> Bool {
  extra_words = word_count(built) - word_count(plain)
  mismatches_saved = plain.size - built.size
  extra_words < mismatch_cost * mismatches_saved
    and (extra_words <= 0 or mismatches_saved >= scattered_mismatches)
}

fn word_count(found: [Mismatch]) -> Int {
  found.sum(mismatch => mismatch.old_size() + mismatch.new_size())
}

fn Mismatch.old_size(self) -> Int { @old_end - @old_start }
fn Mismatch.new_size(self) -> Int { @new_end - @new_start }

// Words that are alike have the same number.
data Texts { before: List<Int>, after: List<Int> }

fn Texts.diffed(self, part: Mismatch) -> List<Mismatch> {
  changes = diff.items(@before[part.old_start..part.old_end], @after[part.new_start..part.new_end])
  var found = List<Mismatch>(), old_at = part.old_start, new_at = part.new_start
  for run in changes.chunks_by(change => change is :same(_, _)) {
    (old_start, new_start) = (old_at, new_at)
    old_at += run.count(change => change is not :added(_))
    new_at += run.count(change => change is not :removed(_))
    if run[0] is not :same(_, _) {
      found.push(Mismatch { old_start, old_end: old_at, new_start, new_end: new_at })
    }
  }

  found
}

// Matches the runs of the first length, and then looks for shorter ones in what's left.
fn Texts.between_runs(self, part: Mismatch, lengths: [Int]) -> List<Mismatch> {
  var rest = @trimmed(part)
  if rest.old_size() == 0 and rest.new_size() == 0 { return [] }
  if rest.old_size() == 0 or rest.new_size() == 0 { return [rest] }
  length = lengths.first() else return @diffed(rest)

  var found = List<Mismatch>()
  for (old_at, new_at) in @shared_runs(rest, length) {
    if old_at < rest.old_start or new_at < rest.new_start { continue }
    found += @between_runs(Mismatch { ..rest, old_end: old_at, new_end: new_at }, lengths[1..])
    rest = @past_matches(Mismatch { ..rest, old_start: old_at, new_start: new_at })
  }

  found + @between_runs(rest, lengths[1..])
}

fn Texts.past_matches(self, part: Mismatch) -> Mismatch {
  var rest = part
  while min(rest.old_size(), rest.new_size()) > 0
      and @before[rest.old_start] == @after[rest.new_start] {
    rest.old_start += 1
    rest.new_start += 1
  }

  rest
}

fn Texts.trimmed(self, part: Mismatch) -> Mismatch {
  var rest = @past_matches(part)
  while min(rest.old_size(), rest.new_size()) > 0
      and @before[rest.old_end - 1] == @after[rest.new_end - 1] {
    rest.old_end -= 1
    rest.new_end -= 1
  }

  rest
}

// Returns where the runs start that each side has just once, as many as keep their order.
fn Texts.shared_runs(self, part: Mismatch, length: Int) -> List<(Int, Int)> {
  old_runs = lone_runs(@before[part.old_start..part.old_end], length)
  var shared = List<(Int, Int)>()
  for hash, new_start in lone_runs(@after[part.new_start..part.new_end], length) {
    if new_start is some(new_at) and old_runs.get(hash) is some(some(old_at)) {
      shared.push((part.old_start + old_at, part.new_start + new_at))
    }
  }

  old_starts = shared.map(starts => starts.0)
  order.longest_ascending(old_starts, allowed: old_starts).map(at => shared[at])
}

// Gives where each run starts, or none if it's there twice. A hash will do for a run, since its
// words are compared before they're matched.
fn lone_runs(words: [Int], length: Int) -> Map<u64, Int?> {
  var starts = Map<u64, Int?>()
  for start in 0..=words.size - length {
    var hash: u64 = 0
    for word in words[start..start + length] { hash = (hash +% u64(word)) *% 0x9e37_79b9_7f4a_7c15 }
    starts[hash] = if starts.has(hash) { none } else { some(start) }
  }

  starts
}

// An addition that ends as the text before it does could as well begin earlier, and so on. It stays
// between the old list's words `first` and `last`.
fn Texts.settled(
  self,
  mismatch: Mismatch,
  first: Int,
  last: Int,
  is_preferred: fn(Mismatch) -> Bool,
) -> Mismatch {
  if min(mismatch.old_size(), mismatch.new_size()) > 0 { return mismatch }

  var slid = mismatch
  while slid.old_end < last and @before[slid.old_start] == @after[slid.new_start] {
    slid = slid.moved(1)
  }

  while not is_preferred(slid) {
    if slid.old_start == first or @before[slid.old_end - 1] != @after[slid.new_end - 1] {
      return mismatch
    }

    slid = slid.moved(-1)
  }

  slid
}

fn Mismatch.moved(self, by: Int) -> Mismatch {
  Mismatch {
    old_start: @old_start + by,
    old_end: @old_end + by,
    new_start: @new_start + by,
    new_end: @new_end + by,
  }
}
