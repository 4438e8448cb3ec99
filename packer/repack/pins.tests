import ../common/groups { group_items }
import ../common/problem { Problem }
import /tests/helpers/samples { tens }

fn joined(problem: Problem, pins: [Int?]) -> Joined {
  join_pins(problem.capacity, group_items(problem).groups, pins)
}

test "the groups that are pinned in one bin are joined, and fill the extra measure" {
  Joined { capacity, groups } = joined(tens([1, 2, 3, 4]), [5, 8, 5, none])
  expect capacity == [10, 1]
  expect groups.map(group => group.sizes) == [[4, 1], [2, 1], [4, 0]]
  expect groups.map(group => group.items) == [[0, 2], [1], [3]]
}

test "a joined group has its members' conflicts, in order and without repeats" {
  problem = Problem { ..tens([1, 1, 1, 1]), apart: [(0, 3), (2, 1), (2, 3)] }
  expect joined(problem, [5, none, 5, none]).groups.map(group => group.conflicts)
    == [[1, 2], [0], [0]]
}
