// Small items whose apart pairs allow two bins.

import fewest_bins { Present, Problem, pack, repack }
import random
import ./helpers/problems { ring_of }

fn small_items(count: Int, apart: [(Int, Int)]) -> Problem {
  items = List.filled_by(count, item => List.filled(1, 1 + 37 * item % 100))
  Problem { capacity: [1_000_000], items, apart }
}

test "a chain of apart pairs has its even items in one bin, and its odd ones in another" {
  packing = pack(small_items(1000, List.filled_by(999, item => (item, item + 1))))
  expect packing.bins.size == 2 and packing.is_minimal()
  expect packing.bins.map(bin => bin.items).sorted()
    == [0, 1].map(first => List.filled_by(500, at => first + 2 * at))
}

test "a tree of apart pairs takes two bins" {
  packing = pack(small_items(10_000, List.filled_by(9999, at => (at + 1, at / 2))))
  expect packing.bins.size == 2 and packing.is_minimal()
}

test "an odd ring of apart pairs takes three bins" {
  set_time_limit(120s)
  ring = small_items(1001, ring_of(1001))
  expect pack(ring).bins.size == 3
}

test "items that would fit in one bin take two at most, if their pairs allow it" (seed: u32) {
  var rng = random.new(seed)
  sides = List.filled_by(2 + rng.below(300), _ => rng.below(2))
  largest = [0, 1, 100][rng.below(3)]
  items = sides.map(_ => List.filled_by(2, _ => rng.between(0, largest)))
  capacity = List.filled_by(2, measure => items.sum(sizes => sizes[measure]))
  var problem = Problem { capacity, items }
  for _ in 0..rng.below(6 * items.size) {
    (a, b) = (rng.below(items.size), rng.below(items.size))
    if sides[a] != sides[b] {
      problem.apart.push((a, b))
    } else if rng.chance(0.05) {
      problem.together.push((a, b))
    }
  }

  expect pack(problem, max_steps: 10_000).bins.size <= 2

  pinned = List.filled_by(4, _ => rng.below(items.size))
  present = Present { placed: pinned.map(item => (item, sides[item])), pinned }
  expect repack(problem, present, max_steps: 10_000).bins.size <= 2
}

test "a chain may take three bins with no steps, but one step is enough for two" {
  problem = Problem {
    capacity: [100],
    items: [[4], [2], [1], [3]],
    apart: [(0, 1), (1, 2), (2, 3)],
  }

  first = pack(problem, max_steps: 0)
  expect (first.bins.size, first.lower_bound, first.verdict) == (3, 2, :out_of_steps)

  best = pack(problem, max_steps: 1)
  expect best.bins.map(bin => bin.items).sorted() == [[0, 2], [1, 3]]
  expect best.verdict == :meets_bound
}
