import fewest_bins { repack }
import ../common/present { PresentError }
import /tests/helpers/samples { random_present, random_problem, tens }
import /tests/repack_model { is_only_repair }

test "a group may leave a bin only if it doesn't fit beside what stayed" {
  expect are_only_repairs(tens([7, 4, 1]), [0, 0, 0], [0, 1, 0])
  expect not are_only_repairs(tens([7, 4, 1]), [0, 0, 0], [0, 1, 1])
  expect not are_only_repairs(tens([7, 4]), [0, 0], [1, 2])
}

test "a new item is no reason to leave, unless it's tied to one that stayed" {
  expect not are_only_repairs(tens([3, 3, 5]), [0, 0, none], [0, 1, 0])
  expect are_only_repairs(
    Problem { ..tens([3, 3, 5]), together: [(0, 2)] },
    [0, 0, none],
    [0, 1, 0],
  )
}

test "a pair marked apart is a reason, and so is joining the rest of a group" {
  expect are_only_repairs(Problem { ..tens([1, 1]), apart: [each((0, 1), (1, 0))] }, [0, 0], [0, 1])

  tied = Problem { ..tens([1, 1]), together: [(0, 1)] }
  expect are_only_repairs(tied, [0, 1], [1, 1]) and not are_only_repairs(tied, [0, 1], [2, 2])
}

test "nothing fits back in a retired bin, but its items are no reason for others to leave" {
  expect are_only_repairs(tens([6, 6]), [0, 1], [2, 1], retired: [0])
  expect not are_only_repairs(tens([6, 6]), [0, 1], [2, 1], retired: [3])
  expect not are_only_repairs(tens([6, 6]), [0, 1], [1, 2], retired: [0])
}

test "a group that's partly in a retired bin may still fit back in its other bin" {
  tied = Problem { ..tens([1, 1]), together: [(0, 1)] }
  expect are_only_repairs(tied, [0, 1], [1, 1], retired: [0])
  expect not are_only_repairs(tied, [0, 1], [2, 2], retired: [0])
}

test "it agrees with the plain reading of the rule" (seed: u32, max_moves: u8) {
  problem = random_problem(seed, 16)
  present = random_present(problem, seed, retires: each(false, true))
  repacking = repack(problem, present, max_moves, 2000) catch PresentError(_) { return }
  ends = List.filled_by(problem.items.size, item => {
    repacking.bins.first_where(bin => bin.items.has(item)).map(bin => bin.number)
  })

  expect are_only_repairs(problem, present.bins_by_item(ends.size), ends, present.retired)
    == is_only_repair(problem, present, repacking)
}
