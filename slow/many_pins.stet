// Repacks 100,000 items in many tight measures, with many pins, and fails if that takes far longer
// than it should. It needs an optimized build:
// `stet build slow/many_pins.stet -o tmp/pins && tmp/pins`.

import fewest_bins { Present, Problem, repack }
import random
import tasks { Limits }

// The slowest takes about a fifth of this.
const time_limit = Limits { cpu: :total(20s) }

fn main() {
  var rng = random.new(0)
  for measures in [2, 5, 20] {
    problem = Problem {
      capacity: List.filled(measures, 1000),
      items: List.filled_by(100_000, _ => List.filled_by(measures, _ => rng.between(100, 400))),
    }

    pinned = List.filled_by(20_000, item => item)
    present = Present { placed: pinned.map(item => (item, item)), pinned }
    repacking = tasks.isolated(limits: time_limit, () => repack(problem, present, max_steps: 0))
    Console.print("{measures} measures: {repacking.bins.size} bins")
  }
}
