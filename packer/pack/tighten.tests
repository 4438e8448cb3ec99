import random
import ../common/problem { Problem }
import /tests/helpers/samples { catalog_of, random_problem }
import ./largest_first { pack_largest_first }

test "a search that's cut short has spent its steps, and few more" (seed: u32, max_steps: u16) {
  var rng = random.new(seed)
  items = List.filled_by(100, _ => List.filled_by(2, _ => 100 + rng.below(301)))
  catalog = catalog_of(Problem { capacity: [1000, 1000], items })

  // No search of 100 items finishes this soon, unless one bin fewer can't hold their total.
  fewest = [0, 1].map(measure => items.sum(sizes => sizes[measure]).ceil_div(1000)).max() else 0
  best = tighten(catalog, pack_largest_first(catalog), fewest, max_steps, turn_steps: 20_000)
  expect not best.search_finished
  expect best.loads.size == fewest or best.steps >= max_steps
  expect best.steps <= Int(max_steps) + 12_000  // One batch takes about 10,000.
}

// Enough steps for both methods, if one of them needs this many by itself.
fn shared_budget(steps_alone: Int) -> Int { 4 * steps_alone + 2000 }

fn expect_settled_promptly(problem: Problem) {
  catalog = catalog_of(problem)
  first = pack_largest_first(catalog)
  if first.size <= 1 { return }

  var alone = Search(catalog, first.size - 1)
  while alone.run(catalog, Int.max_value()) is :found(_) {}
  expect tighten(catalog, first, 1, shared_budget(alone.steps())).search_finished
}

test "what the search settles alone is settled in a few times its steps" (seed: u32) {
  expect_settled_promptly(random_problem(seed, 10))
}

test "a search that ends its turn by finding a packing isn't left behind" {
  expect_settled_promptly(random_problem(2758047960, 10))
}

test "what refilling gains alone is gained in a few times its steps" (seed: u32, steps: u16) {
  var rng = random.new(seed)
  items = List.filled_by(300, _ => List.filled_by(2, _ => 100 + rng.below(301)))
  catalog = catalog_of(Problem { capacity: [1000, 1000], items })
  first = pack_largest_first(catalog)

  var alone = Refill(catalog, first)
  alone.run(catalog, 1, steps)
  max_steps = shared_budget(alone.steps()) + 12_000  // The search may be a batch ahead.
  expect tighten(catalog, first, alone.bin_count(), max_steps).loads.size <= alone.bin_count()
}
