import ../samples { in_bins, pinned_of, tens }

fn bound(problem: Problem, bins: [Int], pinned: [Int]) -> Int {
  pinned_of(problem, in_bins(bins, pinned)).lower_bound
}

test "pins in one bin are tied, and the first of each bin's fills the extra measure" {
  problem = with_pins(tens([1, 2, 3, 4]), in_bins([5, 8, 5], pinned: [2, 0, 1, 2]), [5, 8, 5, none])
  expect problem.capacity == [10, 1]
  expect problem.items == [[1, 0], [2, 1], [3, 1], [4, 0]]
  expect group_items(problem).groups.map(group => group.items) == [[0, 2], [1], [3]]
}

test "the bound is at least the number of bins with pins" {
  expect bound(tens([0, 0, 0, 0]), [0, 1, 2, 2], []) == 1
  expect bound(tens([0, 0, 0, 0]), [0, 1, 2, 2], [0, 1, 2, 3]) == 3
}

test "it also counts what can't go beside any pin" {
  expect bound(tens([3, 3, 8]), [0, 1], [0]) == 2
  expect bound(tens([3, 3, 8]), [0, 1], [0, 1]) == 3
  expect bound(tens([3, 3, 6, 6]), [0, 0], [0, 1]) == 3
}
