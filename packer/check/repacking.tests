fn four_items() -> Problem { Problem { capacity: [10], items: [[6], [4], [11], [1]] } }

// Item 2 fits nowhere, and item 3 is new.
fn present(pinned: [Int] = []) -> Present { Present { placed: [(2, 3), (1, 3), (0, 7)], pinned } }

fn proposal(first: Int, second: Int, last: Int) -> Proposal {
  Proposal {
    places: [:bin(first), :bin(second), :nowhere(:too_large(0)), :bin(last)],
    numbers: [3, 7],
  }
}

test "bins have their numbers, and only a placed item that ends in another bin is a move" {
  repacking = assemble_repacking(four_items(), present(), proposal(1, 1, 0), 2)
  expect repacking.bins == [
    NumberedBin { number: 3, items: [3], spare: [9] },
    NumberedBin { number: 7, items: [0, 1], spare: [0] },
  ]
  expect repacking.moves == [Move { item: 1, from: 3, to: 7 }]
  expect repacking.unplaceable == [Unplaceable { item: 2, reason: :too_large(0) }]
}

test "moves are in item order" {
  expect assemble_repacking(four_items(), present(), proposal(0, 1, 0), 2).moves
    == [Move { item: 0, from: 7, to: 3 }, Move { item: 1, from: 3, to: 7 }]
}

test "a proposal that moves a pinned item, or leaves it out, is refused" {
  expect assemble_repacking(four_items(), present([0]), proposal(1, 1, 0), 2) succeeds
  expect assemble_repacking(four_items(), present([1]), proposal(1, 1, 0), 2) fails :pin
  expect assemble_repacking(four_items(), present([2]), proposal(1, 1, 0), 2) fails :pin
}

test "a proposal that repeats a bin's number, or has them out of order, is refused" {
  unordered = Proposal { ..proposal(1, 1, 0), numbers: [7, each(3, 7)] }
  expect assemble_repacking(four_items(), present(), unordered, 2) fails :bin_order
}

test "a repacking that the limit holds over its bound isn't minimal" {
  held = Proposal { ..proposal(1, 1, 0), is_held_by_limit: true }
  repacking = assemble_repacking(four_items(), present(), held, 1)
  expect repacking.verdict == :held_by_limit and not repacking.is_minimal()
  expect assemble_repacking(four_items(), present(), proposal(1, 1, 0), 2).is_minimal()
}

test "a proposal that's over the limit is refused, unless its moves are only repairs" {
  expect assemble_repacking(four_items(), present(), proposal(1, 1, 0), 2, 1) succeeds
  expect assemble_repacking(four_items(), present(), proposal(1, 1, 0), 2, 0) fails :move_limit

  rivals = Problem { ..four_items(), apart: [(0, 1)] }
  shared = Present { placed: [(0, 7), (1, 7)] }
  expect assemble_repacking(rivals, shared, proposal(1, 0, 0), 2, 0).moves.size == 1
}

test "a proposal that leaves or puts an item in a retired bin is refused" {
  retiring = Present { ..present(), retired: [each(3, 7)] }
  expect assemble_repacking(four_items(), retiring, proposal(1, 1, 0), 2) fails :retired_bin
}

test "a move out of a retired bin is listed, and may exceed the limit" {
  retiring = Present { ..present(), retired: [3] }
  renumbered = Proposal { ..proposal(1, 1, 0), numbers: [0, 7] }
  expect assemble_repacking(four_items(), retiring, renumbered, 2, 0).moves
    == [Move { item: 1, from: 3, to: 7 }]
}
