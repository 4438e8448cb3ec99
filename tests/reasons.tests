// Items that have several reasons to be unplaceable.

import fewest_bins { Problem, Reason, pack }
import random
import ./model { expect_valid }

fn reasons(problem: Problem) -> List<Reason> {
  pack(problem).unplaceable.map(entry => entry.reason)
}

test "an item's own size comes before its group's, and the first such measure is named" {
  problem = Problem { capacity: [5, 5, 5], items: [[3, 6, 6], [3, 0, 0]], together: [(0, 1)] }
  expect reasons(problem) == [:too_large(1), :group_too_large(0)]
}

test "a group's size comes before a pair that's marked apart" {
  problem = Problem { capacity: [5], items: [[3], [3]], together: [(0, 1)], apart: [(0, 1)] }
  expect reasons(problem) == [:group_too_large(0), :group_too_large(0)]
}

test "the first pair that's marked apart within a group is named, as it was written" {
  problem = Problem {
    capacity: [5],
    items: [[1], [1], [1], [1]],
    together: [(0, 1), (1, 2)],
    apart: [(0, 3), (2, 1), (0, 1), (1, 2)],
  }

  expect reasons(problem) == List.filled(3, Reason.group_marked_apart(2, 1))
}

test "each item in a tangle of pairs gets the first of its reasons" (seed: u32) {
  var rng = random.new(seed)
  count = 2 + rng.below(7)
  capacity = List.filled_by(1 + rng.below(3), _ => 3 + rng.below(12))
  items = List.filled_by(count, _ => capacity.map(_ => rng.below(6)))
  together = List.filled_by(rng.below(count + 1), _ => (rng.below(count), rng.below(count)))
  apart = List.filled_by(rng.below(count + 1), _ => (rng.below(count), rng.below(count)))
  problem = Problem { capacity, items, together, apart: apart.filter(pair => pair.0 != pair.1) }
  expect_valid(problem, pack(problem))
}
