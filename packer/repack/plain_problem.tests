import /tests/helpers/samples { in_bins, plain_of, tens }

fn bound(problem: Problem, bins: [Int], pinned: [Int]) -> Int {
  plain_of(problem, in_bins(bins, pinned)).1
}

test "the bound is at least the number of bins with pins" {
  expect bound(tens([0, 0, 0, 0]), [0, 1, 2, 2], []) == 1
  expect bound(tens([0, 0, 0, 0]), [0, 1, 2, 2], [0, 1, 2, 3]) == 3
}

test "it also counts what can't go beside any pin" {
  expect bound(tens([3, 3, 8]), [0, 1], [0]) == 2
  expect bound(tens([3, 3, 8]), [0, 1], [0, 1]) == 3
  expect bound(tens([3, 3, 6, 6]), [0, 0], [0, 1]) == 3
}
