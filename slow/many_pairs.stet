// Packs problems with up to two million pairs, and fails if one takes far longer than it should.
// It needs an optimized build: `stet build slow/many_pairs.stet -o tmp/pairs && tmp/pairs`.

import fewest_bins { Problem, pack }
import random
import tasks { Limits }

// The slowest pattern takes about a fifth of this.
const time_limit = Limits { cpu: :total(10s) }

// The items are of a few classes, and each two classes have their own chance of being marked apart.
fn many_pairs(seed: Int) -> Problem {
  var rng = random.new(seed)
  classes = 1 + rng.below(3)
  chances = List.filled_by(2 * classes, _ => [0.002, 0.9, 0.999, 0.9995, 1.0][rng.below(5)])
  items = List.filled_by(2000, item => List.filled(1, item))
  var problem = Problem { capacity: [1_000_000], items }
  for item in 0..items.size {
    for other in 0..item {
      chance = chances[item % classes + other % classes]
      if rng.chance(chance) { problem.apart.push((item, other)) }
    }
  }

  problem
}

fn main() {
  for seed in 0..8 {
    problem = many_pairs(seed)
    packing = tasks.isolated(limits: time_limit, () => pack(problem, 0))
    Console.print("many_pairs({seed}): {packing.bins.size} bins")
  }
}
