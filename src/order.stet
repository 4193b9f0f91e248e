// Finds the most items that have kept their order.
import diff

// Returns the positions of as many `numbers` as ascend, using only those that are `allowed`. No
// number is in either list twice.
//
// A diff keeps as many items as are in the same order in both of its lists. One list here is
// sorted, so whatever it keeps ascends, and any numbers that ascend could be kept. It may keep
// fewer than it could once very many are out of order, since it then cuts corners.
pub fn longest_ascending(numbers: [Int], allowed: [Int]) -> List<Int> {
  diff.items(allowed.sorted(), numbers).filter_map(change => {
    if change is :same(_, at) { some(at) } else { none }
  })
}
