type Word = Int where 0 <= it <= 3

test "the words between the mismatches are the same in both lists" (
  before: List<Word>,
  splices: List<(u8, Word, List<Word>)>,
  preferred: u8,
) {
  var after = copy before
  for (position, cut, added) in splices.first_items(3) {
    at = Int(position) % (after.size + 1)
    after = after[..at] + added + after[min(at + cut, after.size)..]
  }

  var rebuilt = List<Word>(), old_at = 0
  for mismatch in mismatches(
    before,
    after,
    mismatch => mismatch.old_start % 3 == Int(preferred) % 3,
  ) {
    rebuilt.extend(before[old_at..mismatch.old_start])
    expect rebuilt.size == mismatch.new_start and mismatch.old_size() + mismatch.new_size() > 0
    rebuilt.extend(after[mismatch.new_start..mismatch.new_end])
    old_at = mismatch.old_end
  }

  expect rebuilt + before[old_at..] == after
}

test "a long run that was moved doesn't displace more words that stayed" {
  moved = List.filled_by(40, at => at)
  old_table = List.filled_by(200, at => 100 + at)
  new_table = old_table.map(word => if word % 20 == 0 { -word } else { word })
  found = mismatches(moved + old_table, new_table + moved, _ => false)
  expect found.sum(mismatch => mismatch.old_size()) == 50
}

test "a chapter that's cut takes its own last line along, and not the one before it" {
  chapter = List.filled_by(each(5, 1000), at => at + 1)
  expect mismatches([0] + chapter + [0], [0], _ => true)
    == [Mismatch { old_start: 1, old_end: chapter.size + 2, new_start: 1, new_end: 1 }]
}
