// Packs large problems of many drawn shapes, and fails if one costs far more than it should.

import fewest_bins { Problem, pack }
import random
import tasks { Limits }

const item_count = 100_000
const capacity = 1_000_000

// The slowest shapes take about a quarter of these. The second is for those with slack measures.
const time_limit = Limits { cpu: :total(5s) }
const longer_time_limit = Limits { cpu: :total(10s) }

// Each item is near one of a few lines, whose ends all have the same total. So the measures trade
// off, and an item's weight says little about where it fits.
fn trade_offs(seed: Int) -> Problem {
  var rng = random.new(seed)
  (measures, quarters) = (2 + rng.below(2), 1 + rng.below(4))
  noise = List.filled_by(measures, _ => capacity / [1000, 100, 10, 3][rng.below(4)])
  lines = List.filled_by(1 + rng.below(3), _ => {
    (deal(quarters, measures, edit rng), deal(quarters, measures, edit rng))
  })

  items = List.filled_by(item_count, item => {
    (from, to) = lines[item % lines.size]
    List.filled_by(measures, measure => {
      from[measure] + (to[measure] - from[measure]) * item / item_count + rng.below(noise[measure])
    })
  })

  Problem { capacity: List.filled(measures, capacity), items }
}

// Returns sizes that add up to this many quarters of a bin.
fn deal(quarters: Int, measures: Int, edit rng: random.Rng) -> List<Int> {
  var sizes = List.filled(measures, 0)
  for _ in 0..quarters { sizes[rng.below(measures)] += capacity / 4 }
  sizes
}

// Puts some measures that never run out before the others, which shouldn't add much time.
fn with_slack_measures(problem: Problem) -> Problem {
  var rng = random.new(0)
  Problem {
    capacity: List.filled(8, capacity) + problem.capacity,
    items: problem.items.map(sizes => List.filled_by(8, _ => rng.below(100)) + sizes),
  }
}

fn pack_within(limits: Limits, name: Str, problem: Problem, max_steps: Int) {
  start = Clock.monotonic()
  packing = tasks.isolated(limits: limits, () => pack(problem, max_steps)) catch e {
    Console.print("{name}: stopped")
    fail e
  }

  Console.print("{name}: {packing.bins.size} bins in {(Clock.monotonic() - start).ms()} ms")
}

fn main() {
  for seed in 0..24 {
    problem = trade_offs(seed)
    pack_within(time_limit, "trade_offs({seed})", problem, 0)
    if seed % 3 == 0 {
      pack_within(longer_time_limit, "and with slack", with_slack_measures(problem), 0)
    }
  }
}
