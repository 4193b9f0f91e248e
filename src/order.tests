test "as many of the allowed numbers are kept as can ascend" (drawn: List<u8>) {
  numbers = Set.of(drawn.first_items(30).map(number => Int(number))).keys()
  allowed = numbers.filter(number => number % 5 != 0)
  kept = longest_ascending(numbers, allowed).map(at => numbers[at])
  expect kept.is_sorted() and kept == allowed.filter(number => kept.has(number))

  // For each allowed number, how many can ascend to it.
  var lengths = Map<Int, Int>()
  for number in allowed {
    lengths[number] = 1 + (lengths.filter((earlier, _) => earlier < number).values().max() else 0)
  }

  expect kept.size == (lengths.values().max() else 0)
}
