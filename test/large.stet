// Packs problems that are too large for the ordinary tests. `pack` panics if it breaks a rule.

import fewest_bins { Problem, pack }
import random
import tasks
import ../tests/helpers/check { check }
import ../tests/helpers/problems { mixed_jobs, ring_of }

const item_count = 100_000

fn main() {
  var rng = random.new(1)
  mixed = mixed_jobs(item_count, edit rng)
  first = pack(mixed, max_steps: 0)
  best = pack(mixed, max_steps: 20_000_000)
  check(best.bins.sum(bin => bin.items.size) == item_count, "every item is in a bin")
  check(best.bins.size < first.bins.size, "the search tightens a large packing")

  // One bin could take all of these, but a ring of five pairs needs three.
  crowded = pack(Problem {
    capacity: [item_count * item_count],
    items: List.filled_by(item_count, item => List.filled(1, item)),
    apart: ring_of(5),
  })

  check(crowded.bins.size == 3 and crowded.is_minimal(), "a search of crowded bins finishes")

  // Any two of these are over a capacity, so the bound rests on a check of 100,000 members.
  clashing = pack(Problem {
    capacity: [item_count, item_count],
    items: List.filled_by(item_count, item => List.filled_by(2, measure => if measure == 0 {
      item + 1
    } else {
      item_count - item
    })),
  })

  check(clashing.lower_bound == item_count, "a clique of every item passes its check")

  // Each job needs over half of a machine's cores or of its memory, and little of the other.
  lopsided = Problem {
    capacity: [1_000_000, 1_000_000],
    items: List.filled_by(item_count, item => List.filled_by(2, measure => {
      if measure == item % 2 { 500_001 + item } else { item }
    })),
  }

  paired = tasks.isolated(limits: tasks.Limits { cpu: :total(5s) }, () => pack(lopsided, 0))
  check(paired.bins.size == item_count / 2, "lopsided jobs are paired up")

  // Each of these can share a bin with only two or three of the others.
  var loners = Problem { capacity: [10], items: List<List<Int>>.filled(2000, [1]) }
  for item in 0..loners.items.size {
    for other in 0..item {
      if rng.chance(0.999) { loners.apart.push((item, other)) }
    }
  }

  // Scripts get a development build, in which this takes about a fifth of its limit.
  spread = tasks.isolated(limits: tasks.Limits { cpu: :total(40s) }, () => pack(loners, 0))
  check(spread.lower_bound > 1000, "a clique is found among two million pairs")

  // The search goes thousands of bins deep here, and each bin could be filled in many other ways.
  models = List.filled_by(60, _ => List.filled_by(20, _ => 100 + rng.below(301)))
  fleet = Problem {
    capacity: List.filled(20, 1000),
    items: List.filled_by(item_count, item => models[item % models.size]),
  }

  deep = tasks.isolated(limits: tasks.Limits { memory: 200 << 20 }, () => pack(fleet, 200_000_000))
  check(deep.bins.size < pack(fleet, 0).bins.size, "a deep search tightens a fleet's packing")
}
