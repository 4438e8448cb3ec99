// The cases that came with the request for repacking.

import fewest_bins { Move, NumberedBin, Present, Problem, Unplaceable, repack }
import random
import ./helpers/answers { numbers, summary }
import ./helpers/problems { half_full }
import ./helpers/samples { in_bins, tens }

test "case 1: one move saves a bin, unless the limit is 0" {
  (problem, present) = (tens([4, 4, 5, 4, 2]), in_bins([3, 3, 7, 7, 9]))
  repacking = repack(problem, present)
  expect repacking.moves == [Move { item: 4, from: 9, to: 3 }]
  expect repacking.bins == [
    NumberedBin { number: 3, items: [0, 1, 4], spare: [0] },
    NumberedBin { number: 7, items: [2, 3], spare: [1] },
  ]
  expect summary(repacking) == (2, 1, 2, true)

  held = repack(problem, present, max_moves: 0)
  expect summary(held) == (3, 0, 2, false) and held.verdict == :held_by_limit
}

test "case 2: pins decide which bins stay" {
  (problem, bins) = (tens([4, 4, 5, 4, 2]), [3, 3, 7, 7, 9])
  repacking = repack(problem, in_bins(bins, pinned: [4]))
  expect repacking.moves == [Move { item: 0, from: 3, to: 9 }, Move { item: 1, from: 3, to: 9 }]
  expect numbers(repacking) == [7, 9] and repacking.is_minimal()
  expect summary(repack(problem, in_bins(bins, pinned: [0, 2, 4]))) == (3, 0, 3, true)
}

test "case 3: a new item takes an added bin, or one that a move clears" {
  (problem, present) = (tens([6, 4, 8]), in_bins([0, 2], pinned: [0]))
  held = repack(problem, present, max_moves: 0)
  expect held.bins.map(bin => (bin.number, bin.items)) == [(0, [0]), (1, [2]), (2, [1])]
  expect held.moves.is_empty() and not held.is_minimal()

  repacking = repack(problem, present, max_moves: 1)
  expect repacking.bins.map(bin => (bin.number, bin.items)) == [(0, [0, 1]), (2, [2])]
  expect repacking.moves == [Move { item: 1, from: 2, to: 0 }] and repacking.is_minimal()
}

test "case 4: a repair outranks the limit, and counts towards it" {
  (problem, present) = (tens([7, 4, 6, 1]), in_bins([0, 0, 1, 2]))
  held = repack(problem, present, max_moves: 0)
  expect held.moves.map(move => move.from) == [0]
  expect numbers(held) == [0, 1, 2] and not held.is_minimal()

  repacking = repack(problem, present, max_moves: 2)
  expect repacking.bins.map(bin => bin.items).sorted() == [[0, 3], [1, 2]]
  expect repacking.moves.size == 2 and repacking.is_minimal()
}

test "case 5: a new item that's tied to a pin pushes out its rival" {
  problem = Problem {
    capacity: [8, 32],
    items: [[2, 8], [2, 8], [4, 8], [1, 64]],
    together: [(0, 2)],
    apart: [(1, 2)],
  }

  present = Present { placed: [(0, 5), (1, 5), (3, 6)], pinned: [0] }
  repacking = repack(problem, present, max_moves: 0)
  expect repacking.bins == [
    NumberedBin { number: 5, items: [0, 2], spare: [2, 16] },
    NumberedBin { number: 6, items: [1], spare: [6, 24] },
  ]
  expect repacking.moves == [Move { item: 1, from: 5, to: 6 }]
  expect repacking.unplaceable == [Unplaceable { item: 3, reason: :too_large(1) }]
  expect repacking.is_minimal()
  expect repack(problem, Present { ..present, pinned: [0, 3] }, 0) fails :unplaceable_item_pinned(3)
}

test "case 6: a split group joins its pinned item" {
  problem = Problem { ..tens([3, 3, 3]), together: [(0, 1), (1, 2)] }
  expect repack(problem, in_bins([1, 1, 4], pinned: [2]), max_moves: 0).moves
    == [Move { item: 0, from: 1, to: 4 }, Move { item: 1, from: 1, to: 4 }]
  expect repack(problem, in_bins([1, 1, 4], pinned: [0, 2]), 0) fails :group_pinned_in_two_bins(2)
}

// test/large_repack.stet has the same with a hundred times the bins.
test "case 7: half-full bins are merged as far as the limit and the pins allow" {
  (problem, present) = half_full(200)
  expect summary(repack(problem, present, max_moves: 50)) == (190, 50, 100, false)
  expect summary(repack(problem, present)) == (100, 500, 100, true)

  pinned = List.filled_by(120, bin => 5 * (bin * 7 % 200) + bin % 5)
  expect summary(repack(problem, Present { ..present, pinned })) == (120, 400, 120, true)
}

// Has 100 bins of ten items, which add up to 990 in each, and one new item.
fn nearly_full(new_size: Int) -> (Problem, Present) {
  var rng = random.new(8), problem = Problem { capacity: [1000], items: [] }
  for _ in 0..500 {
    offset = rng.below(80)
    problem.items.extend([[99 - offset], [99 + offset]])
  }

  problem.items.push([new_size])
  (problem, in_bins(List.filled_by(1000, item => item / 10)))
}

test "case 8: a small new item joins a present bin, and nothing moves" {
  (problem, present) = nearly_full(10)
  expect summary(repack(problem, present)) == (100, 0, 100, true)
}

test "and for one that's too large for any gap, only a few items move" {
  (problem, present) = nearly_full(each(15, 30, 60))
  repacking = repack(problem, present)
  expect repacking.bins.size == 100 and repacking.moves.size <= 10
}
