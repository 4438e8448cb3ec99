// Leaving out the limit on moves mustn't make an answer worse.

import fewest_bins { MoveLimit, Present, PresentError, Problem, repack }
import random
import ./helpers/answers { summary }
import ./helpers/samples { in_bins, random_present, random_problem }

// Each bin is exactly filled by three items.
fn full_bins(count: Int) -> (Problem, Present) {
  var problem = Problem { capacity: [1000], items: [] }
  for bin in 0..count {
    (first, second) = (380 + 37 * bin % 100, 250 + 11 * bin % 50)
    problem.items.extend([[first], [second], [1000 - first - second]])
  }

  (problem, in_bins(List.filled_by(3 * count, item => item / 3)))
}

const limits: List<MoveLimit?> = [0, 119, 120, none]

test "two of 40 full bins are replaced by two, whatever the limit" {
  (problem, present) = full_bins(40)
  repacking = repack(problem, Present { ..present, retired: [0, 1] }, each(limits))
  expect summary(repacking) == (40, 6, 40, true)
}

test "and so are two of few or many" {
  set_time_limit(120s)
  count = each(20, 200, 4000)
  (problem, present) = full_bins(count)
  expect summary(repack(problem, Present { ..present, retired: [0, 1] })) == (count, 6, count, true)
}

test "new items that fill two bins take two, and nothing moves" {
  count = each(20, 40)
  (problem, present) = full_bins(count)
  expect summary(repack(problem, Present { placed: present.placed[6..] }))
    == (count, 0, count, true)
}

// A limit as large as the number of items is as good as none.
fn expect_no_worse_than_held(problem: Problem, present: Present, max_steps: Int) {
  held = repack(problem, present, 0, max_steps / 10) catch PresentError(_) { return }
  free = repack(problem, present, none, max_steps)
  expect (free.bins.size, free.moves.size) <= (held.bins.size, held.moves.size)
  expect repack(problem, present, problem.items.size, max_steps) == free
}

test "no limit is never worse than a limit of 0 with a tenth of the steps" (seed: u32, steps: u16) {
  set_time_limit(120s)
  problem = random_problem(seed, 40)
  expect_no_worse_than_held(problem, random_present(problem, seed, each(false, true)), steps)
}

test "nor when the bins were full, and some are retired or their items are new" (
  seed: u32,
  steps: u16,
) {
  set_time_limit(120s)
  var rng = random.new(seed)
  (problem, full) = full_bins(rng.between(6, 40))
  (new, retired) = (rng.below(4), List.filled_by(rng.below(4), _ => rng.below(6)))
  expect_no_worse_than_held(problem, Present { placed: full.placed[3 * new..], retired }, steps)
}

test "nor when the only present bin has nothing that's placeable" (seed: u32, steps: u16) {
  set_time_limit(120s)
  var problem = random_problem(seed, 40)
  problem.items.push(problem.capacity.map(limit => limit + 1))
  expect_no_worse_than_held(problem, Present { placed: [(problem.items.size - 1, 0)] }, steps)
}
