import /tests/helpers/samples { in_bins, site_of, tens }

test "groups are numbered largest first, and bins without gaps" {
  site = site_of(tens([2, 11, 5, 3]), in_bins([40, 7, 9]))
  expect site.numbers == [7, 9, 40]
  expect site.group_of == [2, none, 0, 1]
  expect site.origins.map(origin => origin.homes)
    == [[Home { bin: 1, items: 1 }], [], [Home { bin: 2, items: 1 }]]
}

test "a split group has a home in each of its bins, and a pin holds all of it" {
  problem = Problem { ..tens([1, 1, 1, 1, 9]), together: [(0, 1), (1, 2), (2, 3)] }
  site = site_of(problem, in_bins([4, 1, 4], pinned: [1]))
  expect site.origins[1].placed == 3 and site.origins[1].pin == 0
  expect [0, 1, 2].map(bin => site.items_at_home(1, bin)) == [1, 2, 0]
}

test "a retired bin is nobody's home, but its items still count as placed" {
  problem = Problem { ..tens([1, 1, 1]), together: [(0, 1), (1, 2)] }
  site = site_of(problem, in_bins([1, 1, 4], retired: [1]))
  expect site.numbers == [4]
  expect site.origins == [Origin { homes: [Home { bin: 0, items: 1 }], placed: 3 }]
}

test "a group may be pinned twice in one bin, but not in two" {
  problem = Problem { ..tens([3, 3, 3]), together: [(0, 1), (1, 2)] }
  expect site_of(problem, in_bins([1, 1, 4], pinned: [0, 1, 0])) succeeds
  expect site_of(problem, in_bins([1, 1, 4], pinned: [0, 2])) fails :group_pinned_in_two_bins(2)
}

test "pinned groups have to fit, with all that's tied to them" {
  problem = Problem { ..tens([1, 5, 4, 1, 11]), together: [(2, 3)] }
  expect site_of(problem, in_bins([0, 0, 0], pinned: [1, 2])) succeeds
  expect site_of(problem, in_bins([0, 0, 0], pinned: [0, 1, 2])) fails :pins_over_capacity(2)
  expect site_of(problem, in_bins([0, 0, 0, 0, 0], pinned: [0, 4])) fails :unplaceable_item_pinned(
    4
  )
}

test "groups that are pinned in one bin can't be marked apart" {
  problem = Problem { ..tens([1, 1, 1]), together: [(1, 2)], apart: [(0, 2)] }
  expect site_of(problem, in_bins([0, 1], pinned: [0, 1])) succeeds
  expect site_of(problem, in_bins([0, 0], pinned: [0, 1])) fails :pins_marked_apart(1)
}
