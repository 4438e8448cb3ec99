// What a limit on moves allows, and the repairs that outrank it.

import fewest_bins { Move, MoveLimit, NumberedBin, Unplaceable, repack }
import ./helpers/answers { numbers, summary }
import ./helpers/problems { half_full }
import ./helpers/samples { in_bins, tens }

test "one move saves a bin, unless the limit is 0" {
  (problem, present) = (tens([4, 4, 5, 4, 2]), in_bins([3, 3, 7, 7, 9]))
  repacking = repack(problem, present)
  expect repacking.moves == [Move { item: 4, from: 9, to: 3 }]
  expect repacking.bins == [
    NumberedBin { number: 3, items: [0, 1, 4], spare: [0] },
    NumberedBin { number: 7, items: [2, 3], spare: [1] },
  ]
  expect summary(repacking) == (2, 1, 2, true)

  held = repack(problem, present, max_moves: 0)
  expect summary(held) == (3, 0, 2, false) and held.verdict == :held_by_limit
}

test "a repair outranks the limit, and counts towards it" {
  (problem, present) = (tens([7, 4, 6, 1]), in_bins([0, 0, 1, 2]))
  held = repack(problem, present, max_moves: 0)
  expect held.moves.map(move => move.from) == [0]
  expect numbers(held) == [0, 1, 2] and not held.is_minimal()

  repacking = repack(problem, present, max_moves: 2)
  expect repacking.bins.map(bin => bin.items).sorted() == [[0, 3], [1, 2]]
  expect repacking.moves.size == 2 and repacking.is_minimal()
}

// test/large_repack.stet has the same with a hundred times the bins.
test "half-full bins are merged as far as the limit allows" {
  (problem, present) = half_full(200)
  expect summary(repack(problem, present, max_moves: 50)) == (190, 50, 100, false)
  expect summary(repack(problem, present)) == (100, 500, 100, true)
}

test "two items change places if the limit allows both moves, and otherwise one takes a new bin" {
  (problem, present) = (tens([6, 5, 5, 4]), in_bins([0, 0, 1, 1]))
  enough: List<MoveLimit?> = [2, none]
  swapped = repack(problem, present, each(enough))
  expect swapped.moves == [Move { item: 1, from: 0, to: 1 }, Move { item: 3, from: 1, to: 0 }]
  expect swapped.bins.map(bin => bin.spare) == [[0], [0]] and swapped.is_minimal()

  held = repack(problem, present, max_moves: each(0, 1))
  expect held.moves == [Move { item: 1, from: 0, to: 2 }]
  expect held.lower_bound == 2 and held.verdict == :held_by_limit
}

test "an unplaceable item's room goes to another, if the limit allows that move" {
  (problem, present) = (tens([12, 3, 3, 3]), in_bins([0, 0, 0, 1]))
  repacking = repack(problem, present)
  expect repacking.unplaceable == [Unplaceable { item: 0, reason: :too_large(0) }]
  expect repacking.moves == [Move { item: 3, from: 1, to: 0 }] and repacking.is_minimal()
  expect repacking.bins == [NumberedBin { number: 0, items: [1, 2, 3], spare: [1] }]

  held = repack(problem, present, max_moves: 0)
  expect held.moves.is_empty() and held.verdict == :held_by_limit
  expect held.bins[0] == NumberedBin { number: 0, items: [1, 2], spare: [4] }
}
