// Items that have to stay in their present bins.

import fewest_bins { Move, NumberedBin, Present, Problem, Unplaceable, repack }
import ./helpers/answers { numbers, summary }
import ./helpers/problems { half_full }
import ./helpers/samples { in_bins, tens }

test "pins decide which bins stay" {
  (problem, bins) = (tens([4, 4, 5, 4, 2]), [3, 3, 7, 7, 9])
  repacking = repack(problem, in_bins(bins, pinned: [4]))
  expect repacking.moves == [Move { item: 0, from: 3, to: 9 }, Move { item: 1, from: 3, to: 9 }]
  expect numbers(repacking) == [7, 9] and repacking.is_minimal()
  expect summary(repack(problem, in_bins(bins, pinned: [0, 2, 4]))) == (3, 0, 3, true)
}

test "a new item that's tied to a pin pushes out its rival" {
  problem = Problem {
    capacity: [8, 32],
    items: [[2, 8], [2, 8], [4, 8], [1, 64]],
    together: [(0, 2)],
    apart: [(1, 2)],
  }

  present = Present { placed: [(0, 5), (1, 5), (3, 6)], pinned: [0] }
  repacking = repack(problem, present, max_moves: 0)
  expect repacking.bins == [
    NumberedBin { number: 5, items: [0, 2], spare: [2, 16] },
    NumberedBin { number: 6, items: [1], spare: [6, 24] },
  ]
  expect repacking.moves == [Move { item: 1, from: 5, to: 6 }]
  expect repacking.unplaceable == [Unplaceable { item: 3, reason: :too_large(1) }]
  expect repacking.is_minimal()
  expect repack(problem, Present { ..present, pinned: [0, 3] }, 0) fails :unplaceable_item_pinned(3)
}

test "a split group joins its pinned item" {
  problem = Problem { ..tens([3, 3, 3]), together: [(0, 1), (1, 2)] }
  expect repack(problem, in_bins([1, 1, 4], pinned: [2]), max_moves: 0).moves
    == [Move { item: 0, from: 1, to: 4 }, Move { item: 1, from: 1, to: 4 }]
  expect repack(problem, in_bins([1, 1, 4], pinned: [0, 2]), 0) fails :group_pinned_in_two_bins(2)
}

// test/large_repack.stet has the same with a hundred times the bins.
test "only the half-full bins that have pins stay" {
  (problem, present) = half_full(200)
  pinned = List.filled_by(120, bin => 5 * (bin * 7 % 200) + bin % 5)
  expect summary(repack(problem, Present { ..present, pinned })) == (120, 400, 120, true)
}

test "the search keeps the pins, and may rule out what the bound can't" {
  // The pins close a ring of five items that can't share a bin with their neighbors.
  problem = Problem { ..tens([1, 1, 1, 1, 1]), apart: [(0, 1), (1, 2), (2, 3), (3, 4)] }
  repacking = repack(problem, in_bins([0, 1, 2, 3, 4], pinned: [0, 4]))
  expect (repacking.bins.size, repacking.lower_bound, repacking.verdict) == (3, 2, :search_finished)
}
