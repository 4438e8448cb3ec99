// Problems of 14 to 20 items that have little room to spare, against an exact answer.

import fewest_bins { Problem, pack }
import random
import ../packer/pack/largest_first { pack_largest_first }
import ../packer/pack/tighten { tighten }
import ./helpers/samples { catalog_of, outcome, random_problem }
import ./model { expect_valid, fewest_by_sets, fewest_possible }

// About three items fill a bin, and the bins are barely large enough for the total.
fn tight_problem(seed: Int) -> Problem {
  var rng = random.new(seed)
  (count, measures) = (14 + rng.below(7), 1 + rng.below(4))
  var items = List<List<Int>>()
  for _ in 0..count {
    if rng.chance(0.2) and rng.choice(items) is some(earlier) {
      items.push(earlier)
    } else {
      items.push(List.filled_by(measures, _ => 15 + rng.below(35)))
    }
  }

  bin_count = count / 3 + rng.below(2)
  capacity = List.filled_by(measures, measure => {
    items.sum(sizes => sizes[measure]).ceil_div(bin_count) + rng.below(4 * measures)
  })

  together = List.filled_by(rng.below(2), _ => (rng.below(count), rng.below(count)))
  apart = List.filled_by(count * rng.below(3), _ => (rng.below(count), rng.below(count)))
  Problem { capacity, items, together, apart: apart.filter(pair => pair.0 != pair.1) }
}

test "the two exact models agree" (seed: u32) {
  problem = random_problem(seed, 10)
  expect fewest_by_sets(problem) == fewest_possible(problem)
}

test "a tight problem ends at the fewest bins, with or without refilling" (seed: u32) {
  set_time_limit(120s)
  problem = tight_problem(seed)
  fewest = fewest_by_sets(problem)
  packing = pack(problem)
  expect_valid(problem, packing)
  expect packing.is_minimal() and packing.bins.size == fewest
  expect packing.lower_bound <= fewest

  // Refilling often finds the best packing first, which would hide a search that missed it.
  for batch_steps in [1, 10_000] {
    expect outcome(problem, fewest, batch_steps) is :found(loads) and loads.size == fewest
    expect outcome(problem, fewest - 1, batch_steps) is :impossible
  }

  // With shorter turns, each of the two carries on from the other's gains.
  catalog = catalog_of(problem)
  best = tighten(catalog, pack_largest_first(catalog), 1, Int.max_value(), turn_steps: 1000)
  expect best.search_finished and best.loads.size == fewest
}

test "most tight problems are only settled by a search that finishes" {
  problems = List.filled_by(40, seed => tight_problem(seed))
  expect problems.count(problem => pack(problem).verdict == :search_finished) > 20
}
