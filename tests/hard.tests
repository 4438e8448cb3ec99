// Problems that the largest-first packing and the bounds often don't settle.

import fewest_bins { Problem, pack }
import random
import ../packer/pack/largest_first { pack_largest_first }
import ../packer/pack/search { Search }
import ../packer/pack/tighten { tighten }
import ./helpers/samples { catalog_of, random_problem }
import ./model { expect_valid, fewest_possible }

// Cuts full bins into pieces, so the fewest bins is known at sizes that the model can't reach.
fn cut_up_bins(seed: Int, bin_count: Int) -> Problem {
  var rng = random.new(seed)
  capacity = List.filled_by(1 + rng.below(2), _ => 12 + rng.below(50))
  var problem = Problem { capacity, items: [] }, homes = List<Int>()
  for bin in 0..bin_count {
    var left = copy capacity
    for pieces in reverse 1..=2 + rng.below(3) {
      piece = left.map(room => if pieces == 1 {
        room
      } else {
        room / (2 * pieces) + rng.below(room / pieces + 1)
      })

      for measure, size in piece { left[measure] -= size }
      problem.items.push(piece)
      homes.push(bin)
    }
  }

  for _ in 0..rng.below(3) * bin_count {
    (a, b) = (rng.below(homes.size), rng.below(homes.size))
    if homes[a] == homes[b] { problem.together.push((a, b)) } else { problem.apart.push((a, b)) }
  }

  problem
}

test "bins that were cut up are put back together" (seed: u32) {
  problem = cut_up_bins(seed, 7)
  packing = pack(problem)
  expect_valid(problem, packing)
  expect (packing.bins.size, packing.lower_bound, packing.verdict) == (7, 7, :meets_bound)
}

test "the search alone puts them back together too" (seed: u32) {
  catalog = catalog_of(cut_up_bins(seed, 7))
  var search = Search(catalog, 7)
  expect search.run(catalog, 100_000_000) is :found(_)
}

test "with no bound to stop at, very short turns still finish at the fewest bins" (seed: u32) {
  problem = random_problem(seed, 10)
  catalog = catalog_of(problem)
  best = tighten(catalog, pack_largest_first(catalog), 1, Int.max_value(), turn_steps: 1)
  expect best.loads.size == fewest_possible(problem)
  expect best.search_finished == (best.loads.size > 1)
}

test "more steps never give more bins, and the same steps give the same packing" (seed: u32) {
  problem = cut_up_bins(seed, 20)
  packings = [0, 500, 5000, 20_000].map(max_steps => pack(problem, max_steps))
  expect packings.is_sorted_by(packing => -packing.bins.size)
  expect pack(problem, 5000) == packings[2]
}

test "sizes that add up to more than an Int holds are packed just as small ones are" (seed: u32) {
  small = random_problem(seed, 10)
  if small.items.any(sizes => sizes.any(size => size > 1000)) { return }

  factor = Int.max_value() / 1000
  huge = Problem {
    ..small,
    capacity: small.capacity.map(limit => limit * factor),
    items: small.items.map(sizes => sizes.map(size => size * factor)),
  }

  packing = pack(huge)
  expect_valid(huge, packing)
  expect packing.is_minimal() and packing.bins.size == fewest_possible(small)
}

test "a capacity can be the largest Int" {
  most = Int.max_value()
  tenth = most / 10
  problem = Problem {
    capacity: [most],
    items: [4, 4, 3, 3, 3, 3, 0].map(n => List.filled(1, n * tenth)) + [[most], [1]],
  }

  packing = pack(problem)
  expect_valid(problem, packing)
  expect packing.is_minimal() and packing.bins.size == 3
}
