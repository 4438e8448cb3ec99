// Bins that are going out of service.

import fewest_bins { Move, MoveLimit, NumberedBin, Present, Problem, Unplaceable, repack }
import ./helpers/answers { numbers, summary }
import ./helpers/problems { half_full }
import ./helpers/samples { in_bins, tens }

test "a retired bin's items move out, whatever the limit" {
  present = in_bins([3, 3, 7, 7, 9], retired: [3])
  repacking = repack(tens([4, 4, 5, 4, 2]), present)
  expect repacking.moves == [Move { item: 0, from: 3, to: 9 }, Move { item: 1, from: 3, to: 9 }]
  expect repacking.bins == [
    NumberedBin { number: 7, items: [2, 3], spare: [1] },
    NumberedBin { number: 9, items: [0, 1, 4], spare: [0] },
  ]
  expect summary(repacking) == (2, 2, 2, true)
  expect repack(tens([4, 4, 5, 4, 2]), present, max_moves: 0) == repacking
}

test "an added bin takes the lowest number that's neither present nor retired" {
  first = repack(tens([6, 7, 8]), in_bins([0, 1, 3], retired: [0]))
  expect first.moves == [Move { item: 0, from: 0, to: 2 }] and first.is_minimal()

  second = repack(tens([6, 7, 8]), in_bins([0, 1, 3], retired: [2, 0, 2]))
  expect second.moves == [Move { item: 0, from: 0, to: 4 }] and second.is_minimal()
}

test "emptying a retired bin counts towards the limit" {
  (problem, present) = (tens([3, 3, 2, 2]), in_bins([0, 1, 2, 2], retired: [2]))
  held = repack(problem, present, max_moves: 2)
  expect held.moves.map(move => (move.item, move.from)) == [(2, 2), (3, 2)]
  expect numbers(held) == [0, 1] and held.lower_bound == 1 and held.verdict == :held_by_limit

  repacking = repack(problem, present, max_moves: 3)
  expect summary(repacking) == (1, 3, 1, true) and numbers(repacking) is [0 | 1]
}

test "an unplaceable item isn't a move, and its retired bin takes no new item" {
  repacking = repack(tens([12, 6, 5]), in_bins([0, 1], retired: [0]))
  expect repacking.unplaceable == [Unplaceable { item: 0, reason: :too_large(0) }]
  expect repacking.bins.map(bin => (bin.number, bin.items)) == [(1, [1]), (2, [2])]
  expect repacking.moves.is_empty() and repacking.is_minimal()
}

test "what leaves a retired bin keeps its pairs" {
  problem = Problem { ..tens([3, 3, 3, 4]), together: [(0, 1)], apart: [(0, 2)] }
  repacking = repack(problem, in_bins([5, 5, 6, 7], retired: [5]), max_moves: 0)
  expect repacking.moves == [Move { item: 0, from: 5, to: 7 }, Move { item: 1, from: 5, to: 7 }]
  expect repacking.is_minimal()
}

test "new items skip the retired numbers, and a negative one is refused" {
  repacking = repack(tens([6, 6]), in_bins([], retired: [0, 2]))
  expect repacking.bins.map(bin => (bin.number, bin.items.size)) == [(1, 1), (3, 1)]
  expect repacking.moves.is_empty()
  expect repack(tens([6, 6]), in_bins([], retired: [0, 2, -1])) fails :negative_retired_bin(-1)
}

// test/large_repack.stet has the next two with a hundred times the bins.
test "what's left of the limit merges half-full bins" {
  var (problem, present) = half_full(200)
  present.retired = List.filled_by(20, bin => bin)
  expect summary(repack(problem, present, max_moves: 0)) == (180, 100, 100, false)
  expect summary(repack(problem, present, max_moves: 150)) == (170, 150, 100, false)
  expect summary(repack(problem, present)) == (100, 500, 100, true)
}

test "with every bin retired, all of the items go to added bins" {
  var (problem, present) = half_full(200)
  present.retired = List.filled_by(200, bin => bin)
  repacking = repack(problem, present, max_moves: 0)
  expect summary(repacking) == (100, 1000, 100, true)
  expect numbers(repacking) == List.filled_by(100, at => 200 + at)
}

test "an item leaves a retired bin to join its pinned group, but can't be pinned there itself" {
  problem = Problem { ..tens([3, 3, 6]), together: [(0, 1)] }
  expect repack(problem, in_bins([0, 1, 1], pinned: [1], retired: [0]), max_moves: 0).moves
    == [Move { item: 0, from: 0, to: 1 }, Move { item: 2, from: 1, to: 2 }]

  stuck = in_bins([0, 1, 1], pinned: [0], retired: [0])
  expect repack(problem, stuck) fails :pinned_in_retired_bin(0)
}

test "a number is used again once it's no longer listed as retired" {
  (retired, number) = each((List.filled(1, 0), 2), (List<Int>(), 0))
  repacking = repack(tens([6, 6]), in_bins([1], retired: retired))
  expect repacking.bins.map(bin => (bin.number, bin.items)).sorted_by(bin => bin.1)
    == [(1, [0]), (number, [1])]
  expect repacking.moves.is_empty() and repacking.is_minimal()
}

test "what leaves a retired bin takes the room that another repair frees" {
  problem = Problem { ..tens([1, 2, 2, 5, 7]), apart: [(0, 1), (0, 2)] }
  limits: List<MoveLimit?> = [0, 2, none]
  repacking = repack(problem, in_bins([0, 0, 0, 1, 2], retired: [1]), each(limits))
  expect repacking.moves == [Move { item: 0, from: 0, to: 2 }, Move { item: 3, from: 1, to: 0 }]
  expect repacking.is_minimal()
}
