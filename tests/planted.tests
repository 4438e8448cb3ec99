// Problems that are too large for an exact model, but are made from a packing that wastes less than
// a bin. Few other packings are as good, so a search that skips too much says that there's none.

import fewest_bins { Problem, default_max_steps, pack }
import random
import ./helpers/samples { outcome }
import ./model { expect_valid }

// A bin has `runs` runs of up to `copies` equal items, of sizes up to `size`, and one more item
// that fills all of it but `waste` at most. Up to `pairs` pairs are marked apart.
table Shape     | bins: u8 | measures: u8 | runs: u8 | copies: u8 | size: Int | waste: u8 | pairs: u8 {
  many_bins     | 12       | 1            | 2        | 1          | 200       | 0         | 24
  many_items    | 3        | 2            | 6        | 1          | 100       | 1         | 6
  many_measures | 6        | 6            | 3        | 1          | 6         | 1         | 12
  many_copies   | 4        | 2            | 2        | 6          | 100       | 1         | 8
  many_pairs    | 4        | 1            | 6        | 1          | 100       | 30        | 200
  crowded_bins  | 2        | 2            | 2        | 40         | 1000      | 1         | 4
}

fn planted_problem(shape: Shape, seed: Int) -> Problem {
  var rng = random.new(seed)
  var bins = List.filled(shape.bins, List<List<Int>>())
  for edit bin in bins {
    for _ in 0..shape.runs {
      sizes = List.filled_by(shape.measures, _ => shape.size - rng.below(shape.size * 2 / 3))
      bin.grow_by(1 + rng.below(shape.copies), sizes)
    }
  }

  capacity = List.filled_by(shape.measures, measure => {
    totals = bins.map(bin => bin.sum(sizes => sizes[measure]))
    (totals.max() else 0) + shape.size / 3
  })

  var problem = Problem { capacity, items: [] }, homes = List<Int>()
  for number, bin in bins {
    filler = List.filled_by(shape.measures, measure => {
      capacity[measure] - bin.sum(sizes => sizes[measure]) - rng.below(shape.waste + 1)
    })

    problem.items.extend(bin + [filler])
    homes.grow_to(problem.items.size, number)
  }

  for _ in 0..rng.below(3) * shape.pairs / 2 {
    (a, b) = (rng.below(homes.size), rng.below(homes.size))
    if homes[a] != homes[b] { problem.apart.push((a, b)) }
  }

  problem
}

// A few of these take far more steps than the rest, so the search may pause.
test "the search never rules out a packing that was planted" (seed: u32) {
  set_time_limit(120s)
  for shape in Shape.all {
    problem = planted_problem(shape, seed)
    for batch_steps in [1, 10_000] {
      expect outcome(problem, shape.bins, batch_steps, max_steps: 1_000_000) is not :impossible
    }
  }
}

test "it finds the packing, for the first ten problems of each shape" {
  shape = each(Shape.all)
  problem = planted_problem(shape, each(0..10))
  expect outcome(problem, shape.bins, 10_000, max_steps: default_max_steps) is :found(_)
}

test "the bound is the planted number of bins, and no more are called minimal" (seed: u32) {
  set_time_limit(120s)
  for shape in Shape.all {
    problem = planted_problem(shape, seed)
    packing = pack(problem, max_steps: 250_000)
    expect_valid(problem, packing)
    expect packing.lower_bound == shape.bins
    expect packing.is_minimal() == (packing.bins.size == shape.bins)
  }
}
