import ../common/problem { Problem }
import /tests/helpers/samples { in_bins, site_of, tens }

test "the bins with the fewest items are closed first, but never one with a pin" {
  floor = MoveFloor(site_of(tens([1, 1, 1, 1, 1, 1, 1]), in_bins([0, 0, 0, 1, 2, 2], pinned: [3])))
  expect [4, 3, 2, 1].map(bins => floor.moves_for(bins)) == [0, 0, 2, 5]
  expect [0, 1, 2, 4, 5, Int.max_value()].map(moves => floor.bins_for(moves)) == [3, 3, 2, 2, 1, 1]
}

test "a split group moves anyway, so it may close a bin for nothing" {
  problem = Problem { ..tens([1, 1, 1, 1]), together: [(0, 1), (1, 2)] }
  floor = MoveFloor(site_of(problem, in_bins([0, 1, 1, 1])))
  expect floor.moves_for(2) == 1 and floor.bins_for(1) == 1
}
