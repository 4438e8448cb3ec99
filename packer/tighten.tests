import random
import ./largest_first { pack_largest_first }
import ./problem { Problem }
import ./samples { catalog_of }

test "a search that's cut short has spent its steps, and few more" (seed: u32, max_steps: u16) {
  var rng = random.new(seed)
  items = List.filled_by(100, _ => List.filled_by(2, _ => 100 + rng.below(301)))
  catalog = catalog_of(Problem { capacity: [1000, 1000], items })

  // No search of 100 items finishes this soon, unless one bin fewer can't hold their total.
  fewest = [0, 1].map(measure => items.sum(sizes => sizes[measure]).ceil_div(1000)).max() else 0
  best = tighten(catalog, pack_largest_first(catalog), fewest, max_steps, turn_steps: 20_000)
  expect not best.search_finished
  expect best.loads.size == fewest or best.steps >= max_steps
  expect best.steps <= Int(max_steps) + 12_000  // One batch takes about 10,000.
}
