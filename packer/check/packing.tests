fn four_items() -> Problem {
  Problem { capacity: [10, 5], items: [[6, 1], [4, 2], [11, 0], [1, 3]] }
}

fn places(first: Int, second: Int, last: Int) -> List<Place> {
  [:bin(first), :bin(second), :nowhere(:too_large(0)), :bin(last)]
}

test "each bin lists its items and its spare room" {
  packing = assemble(four_items(), places(1, 1, 0), 2, 1)
  expect packing.bins == [Bin { items: [3], spare: [9, 2] }, Bin { items: [0, 1], spare: [0, 2] }]
  expect packing.unplaceable == [Unplaceable { item: 2, reason: :too_large(0) }]
}

test "a proposal that overfills a bin is refused" {
  expect assemble(four_items(), places(0, 0, 0), 1, 1) fails :capacity
}

test "a proposal that leaves a bin empty is refused" {
  expect assemble(four_items(), places(2, 2, 0), 3, 1) fails :empty_bin
}

test "a proposal that breaks a pair is refused" {
  expect assemble(Problem { ..four_items(), apart: [(0, 1)] }, places(1, 1, 0), 2, 1) fails :apart
  expect assemble(
    Problem { ..four_items(), together: [(0, 3)] },
    places(1, 1, 0),
    2,
    1,
  ) fails :together
  expect assemble(
    Problem { ..four_items(), together: [(2, 3)] },
    places(1, 1, 0),
    2,
    1,
  ) fails :together
}

test "a packing is minimal if it meets the bound, and one that beats it is refused" {
  expect assemble(four_items(), places(1, 1, 0), 2, 2).is_minimal()
  expect not assemble(four_items(), places(1, 1, 0), 2, 1).is_minimal()
  expect assemble(four_items(), places(1, 1, 0), 2, 3) fails :lower_bound
}
