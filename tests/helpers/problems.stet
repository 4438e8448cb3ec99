// Problems that several tests use. This isn't a .tests file, so that the scripts can import it too.

import fewest_bins { Present, Problem }
import random

// Pairs each of the first items with the next, and the last of them with the first. An odd ring of
// apart pairs needs three bins, though its bound is two.
pub fn ring_of(count: Int) -> List<(Int, Int)> {
  List.filled_by(count, item => (item, (item + 1) % count))
}

// Each bin has five items, and room for five more.
pub fn half_full(bins: Int) -> (Problem, Present) {
  problem = Problem { capacity: [100], items: List<List<Int>>.filled(5 * bins, [10]) }
  (problem, Present { placed: List.filled_by(5 * bins, item => (item, item / 5)) })
}

// Jobs in two measures, of which about four fill a bin, with pairs of both sorts.
pub fn mixed_jobs(item_count: Int, edit rng: random.Rng) -> Problem {
  Problem {
    capacity: [1000, 1000],
    items: List.filled_by(item_count, _ => List.filled_by(2, _ => 100 + rng.below(301))),
    together: List.filled_by(1000, pair => (2 * pair, 2 * pair + 1)),
    apart: List.filled_by(item_count - 2, item => (item, item + 2)),
  }
}

// Half of these bins are out of one measure, and half are out of the other. So one can only be
// emptied if its ten jobs displace some others, which 14 moves are enough for.
pub fn small_jobs(bins: Int) -> (Problem, Present) {
  var problem = Problem { capacity: [80, 80], items: [] }
  for bin in 0..bins {
    problem.items.grow_by(10, if bin % 2 == 0 { [2, 8] } else { [8, 2] })
  }

  (problem, Present { placed: List.filled_by(10 * bins, item => (item, item / 10)) })
}

// Each bin has seven items of size 1, and then some of size 2 that are apart from those seven.
pub fn rivals(bins: Int, larger_set: Int, capacity: Int) -> (Problem, Present) {
  var problem = Problem { capacity: [capacity], items: [] }, present = Present { placed: [] }
  for bin in 0..bins {
    first = problem.items.size
    problem.items.grow_by(7, [1])
    problem.items.grow_by(larger_set, [2])
    for item in first..problem.items.size { present.placed.push((item, bin)) }
    for small in first..first + 7 {
      for large in first + 7..problem.items.size { problem.apart.push((small, large)) }
    }
  }

  (problem, present)
}
