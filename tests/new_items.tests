// Items that have no present bin.

import fewest_bins { Move, Present, Problem, repack }
import random
import ./helpers/answers { summary }
import ./helpers/samples { in_bins, tens }

test "a new item takes an added bin, or one that a move clears" {
  (problem, present) = (tens([6, 4, 8]), in_bins([0, 2], pinned: [0]))
  held = repack(problem, present, max_moves: 0)
  expect held.bins.map(bin => (bin.number, bin.items)) == [(0, [0]), (1, [2]), (2, [1])]
  expect held.moves.is_empty() and not held.is_minimal()

  repacking = repack(problem, present, max_moves: 1)
  expect repacking.bins.map(bin => (bin.number, bin.items)) == [(0, [0, 1]), (2, [2])]
  expect repacking.moves == [Move { item: 1, from: 2, to: 0 }] and repacking.is_minimal()
}

// Has 100 bins of ten items, which add up to 990 in each, and one new item.
fn nearly_full(new_size: Int) -> (Problem, Present) {
  var rng = random.new(8), problem = Problem { capacity: [1000], items: [] }
  for _ in 0..500 {
    offset = rng.below(80)
    problem.items.extend([[99 - offset], [99 + offset]])
  }

  problem.items.push([new_size])
  (problem, in_bins(List.filled_by(1000, item => item / 10)))
}

test "a small new item joins a present bin, and nothing moves" {
  (problem, present) = nearly_full(10)
  expect summary(repack(problem, present)) == (100, 0, 100, true)
}

test "and for one that's too large for any gap, only a few items move" {
  (problem, present) = nearly_full(each(15, 30, 60))
  repacking = repack(problem, present)
  expect repacking.bins.size == 100 and repacking.moves.size <= 10
}
