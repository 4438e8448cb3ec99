// Leaving out the limit on moves mustn't make an answer worse.

import fewest_bins { MoveLimit, Present, Problem, repack }
import ../packer/samples { in_bins }
import ./repack_cases { summary }

// Each bin is exactly filled by three items.
fn full_bins(count: Int) -> (Problem, Present) {
  var problem = Problem { capacity: [1000], items: [] }
  for bin in 0..count {
    (first, second) = (380 + 37 * bin % 100, 250 + 11 * bin % 50)
    problem.items.extend([[first], [second], [1000 - first - second]])
  }

  (problem, in_bins(List.filled_by(3 * count, item => item / 3)))
}

const limits: List<MoveLimit?> = [0, 119, 120, none]

test "two of 40 full bins are replaced by two, whatever the limit" {
  (problem, present) = full_bins(40)
  repacking = repack(problem, Present { ..present, retired: [0, 1] }, each(limits))
  expect summary(repacking) == (40, 6, 40, true)
}

test "and so are two of few or many" {
  set_time_limit(120s)
  count = each(20, 200, 4000)
  (problem, present) = full_bins(count)
  expect summary(repack(problem, Present { ..present, retired: [0, 1] })) == (count, 6, count, true)
}

test "new items that fill two bins take two, and nothing moves" {
  count = each(20, 40)
  (problem, present) = full_bins(count)
  expect summary(repack(problem, Present { placed: present.placed[6..] }))
    == (count, 0, count, true)
}
