// What plain packing returns, and when it's called minimal.

import fewest_bins { Bin, Problem, Unplaceable, pack }
import ./helpers/problems { ring_of }
import ./helpers/samples { random_problem }
import ./model { expect_valid, fewest_possible }

test "it returns each bin's items and spare room, and what fits nowhere" {
  packing = pack(Problem {
    capacity: [8, 32],
    items: [[4, 8], [2, 24], [4, 8], [1, 64], [1, 2], [1, 4]],
    together: [(1, 4)],
    apart: [(0, 2)],
  })

  expect packing.bins == [
    Bin { items: [1, 4, 5], spare: [4, 2] },
    Bin { items: [0], spare: [4, 24] },
    Bin { items: [2], spare: [4, 24] },
  ]
  expect packing.unplaceable == [Unplaceable { item: 3, reason: :too_large(1) }]
}

test "no items need no bins, but an item of no size needs one" {
  expect pack(Problem { capacity: [5], items: [] }).bins.is_empty()
  expect pack(Problem { capacity: [0], items: [[0], [0]] }).bins
    == [Bin { items: [0, 1], spare: [0] }]
}

test "unplaceable items are listed in order, whatever their groups" {
  packing = pack(Problem { capacity: [5], items: [[3], [9], [3]], together: [(0, 2)] })
  expect packing.unplaceable.map(entry => entry.item) == [0, 1, 2]
}

test "pairs may be repeated or reversed, and an item may be together with itself" {
  packing = pack(Problem {
    capacity: [10],
    items: [[6], [4], [3]],
    together: [(0, 0)],
    apart: [(0, 1), (1, 0), (0, 1), (2, 1)],
  })

  expect packing.bins == [Bin { items: [0, 2], spare: [1] }, Bin { items: [1], spare: [6] }]
  expect packing.verdict == :meets_bound
}

test "a problem that makes no sense is refused" {
  expect pack(Problem { capacity: [5], items: [[1]], apart: [(0, 1)] }) fails :unknown_item(1)
}

test "every packing keeps the rules" (seed: u32) {
  problem = random_problem(seed, 40)
  expect_valid(problem, pack(problem, max_steps: 20_000))
}

test "the bound is the best of every measure's and the pairs'" {
  items = List<List<Int>>.filled(5, [1, 4])
  expect pack(Problem { capacity: [10, 10], items }).lower_bound == 3
  expect pack(Problem { capacity: [10, 20], items, apart: [(0, 1)] }).lower_bound == 2
}

test "the search tightens a largest-first packing" {
  problem = Problem { capacity: [10], items: [[4], [4], [3], [3], [3], [3]] }
  first = pack(problem, max_steps: 0)
  expect (first.bins.size, first.lower_bound, first.verdict) == (3, 2, :out_of_steps)
  expect not first.is_minimal()

  best = pack(problem)
  expect (best.bins.size, best.lower_bound, best.verdict) == (2, 2, :meets_bound)
}

test "a packing over the bound is only minimal once the search has finished" {
  problem = Problem { capacity: [10], items: List<List<Int>>.filled(5, [1]), apart: ring_of(5) }
  expect pack(problem, max_steps: 0).verdict == :out_of_steps

  best = pack(problem, max_steps: Int.max_value())
  expect (best.bins.size, best.lower_bound, best.verdict) == (3, 2, :search_finished)
  expect best.is_minimal()
}

test "a thousand steps are enough to search five items" {
  problem = Problem { capacity: [10], items: List<List<Int>>.filled(5, [1]), apart: ring_of(5) }
  expect pack(problem, max_steps: 1000).verdict == :search_finished
}

test "no packing beats the bound, or one that's called minimal" (seed: u32) {
  problem = random_problem(seed, 10)
  fewest = fewest_possible(problem)
  for max_steps in [0, 1, 100, Int.max_value()] {
    packing = pack(problem, max_steps)
    expect_valid(problem, packing)
    expect packing.lower_bound <= fewest
    if packing.is_minimal() { expect packing.bins.size == fewest }
    if max_steps == Int.max_value() { expect packing.is_minimal() }
  }
}
