// Searches large problems for a long time, and fails if one takes far more memory than it should.

import fewest_bins { Problem, pack }
import random
import tasks { Limits }

const memory_limit = Limits { memory: 150 << 20 }

// Each item is one of a few models, of which about four fill a bin. There are many ways to fill
// each bin, so the search goes deep without trying most of them.
fn few_models(seed: Int) -> Problem {
  var rng = random.new(seed)
  capacity = List.filled([1, 2, 5][seed % 3], 100_000)
  models = List.filled_by(30 + rng.below(300), _ => capacity.map(_ => 20_000 + rng.below(15_000)))
  Problem { capacity, items: List.filled_by(30_000, _ => models[rng.below(models.size)]) }
}

// Halves fill a bin exactly, but so do thousands of tiny items. Largest-first packs the others
// badly, so there's a search.
fn halves_and_dust(seed: Int) -> Problem {
  var rng = random.new(seed)
  tenth = 1000 + rng.below(2000)
  sizes = [5 * tenth, 5 * tenth, 4 * tenth, 3 * tenth, 3 * tenth, 1, 2, 3]
  items = List.filled_by(50_000, _ => List.filled(1, sizes[rng.below(sizes.size)]))
  Problem { capacity: [10 * tenth], items }
}

fn pack_within_limit(problem: Problem) {
  packing = tasks.isolated(limits: memory_limit, () => pack(problem, 200_000_000))
  Console.print("{packing.bins.size} bins")
}

fn main() {
  for seed in 0..3 {
    pack_within_limit(few_models(seed))
    pack_within_limit(halves_and_dust(seed))
  }
}
