import ../common/problem { Problem }
import /tests/helpers/samples { in_bins, site_of, tens }

test "nothing leaves a bin that isn't broken, and new groups go in the fullest that has room" {
  layout = repair(site_of(tens([7, 5, 3, 2]), in_bins([1, 0]))).layout
  expect layout.bin_of == [1, 0, 1, 0] and layout.moves == 0
}

test "a bin that's over its capacity loses what doesn't fit" {
  layout = repair(site_of(tens([7, 6, 4, 1]), in_bins([0, 1, 0, 2]))).layout
  expect layout.bin_of == [2, 1, 0, 2] and layout.moves == 1
}

test "a bin is only added once the present ones are all in use" {
  expect repair(site_of(tens([11, 6, 6]), in_bins([5, 0, 0]))).layout.loads.map(load => load.size)
    == [1, 1]
  expect repair(site_of(tens([6, 6]), in_bins([0, 0]))).layout.loads.map(load => load.size)
    == [1, 1]
}

test "a pinned group stays, and what's marked apart from it leaves" {
  problem = Problem { ..tens([6, 1]), apart: [(0, 1)] }
  expect repair(site_of(problem, in_bins([0, 0], pinned: [0]))).layout.bin_of == [0, 1]
}

test "a layout that has more than repairs is cut back to them, and another is left alone" {
  site = site_of(tens([7, 6, 4, 1]), in_bins([0, 1, 0, 2]))
  var layout = repair(site).layout
  layout.put(site, 2, 1)
  layout.put(site, 0, 0)
  keep_only_repairs(site, edit layout)
  expect layout.bin_of == [0, 1, 1, 2]

  layout.put(site, 3, 0)
  keep_only_repairs(site, edit layout)
  expect layout.bin_of == [0, 1, 1, 2]
}

test "a layout in which the larger of two sets left is cut back to moving the smaller" {
  site = site_of(Problem { ..tens([3, 2, 1]), apart: [(0, 2), (1, 2)] }, in_bins([0, 0, 0]))
  var layout = Layout(site)
  added = layout.add_bin(site)
  for group, bin in [added, added, 0] { layout.put(site, group, bin) }
  keep_only_repairs(site, edit layout)
  expect layout.bin_of == [0, 0, 1]
}
