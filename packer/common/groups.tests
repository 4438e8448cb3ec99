fn reasons(problem: Problem) -> List<(Int, Reason)> {
  group_items(problem).unplaceable.map(entry => (entry.item, entry.reason))
}

test "a chain of pairs makes one group, which takes on its items' conflicts" {
  grouping = group_items(Problem {
    capacity: [10, 10],
    items: [[1, 2], [9, 9], [3, 4], [6, 0]],
    together: [(3, 2), (0, 3)],
    apart: [(1, 2), (0, 1)],
  })

  expect grouping.unplaceable.is_empty()
  expect grouping.groups == [
    Group { items: [0, 2, 3], sizes: [10, 6], conflicts: [1] },
    Group { items: [1], sizes: [9, 9], conflicts: [0] },
  ]
}

test "an item that's too large takes its group with it, and its conflicts no longer matter" {
  problem = Problem {
    capacity: [5, 5],
    items: [[1, 1], [1, 6], [2, 2]],
    together: [(0, 1)],
    apart: [(1, 2)],
  }

  expect reasons(problem) == [(0, :group_too_large(1)), (1, :too_large(1))]
  expect group_items(problem).groups == [Group { items: [2], sizes: [2, 2] }]
}

test "a group that has a pair marked apart fits nowhere" {
  problem = Problem {
    capacity: [5],
    items: [[1], [1], [1]],
    together: [(0, 1), (1, 2)],
    apart: [(2, 0)],
  }

  expect reasons(problem) == [0, 1, 2].map(item => (item, Reason.group_marked_apart(2, 0)))
}

test "a group's sizes can add up to more than an Int holds" {
  most = Int.max_value()
  problem = Problem { capacity: [most], items: [[most], [most]], together: [(0, 1)] }
  expect reasons(problem) == [(0, :group_too_large(0)), (1, :group_too_large(0))]
}
