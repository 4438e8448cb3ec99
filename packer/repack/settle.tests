import ../common/problem { Problem }
import /tests/helpers/samples { in_bins, site_of, tens }

// Settles a layout that has these bins for its groups, which are numbered largest first.
fn settled(site: Site, bins: [Int]) -> List<Int> {
  var layout = Layout(site)
  for group, bin in bins {
    while bin >= layout.loads.size { _ = layout.add_bin(site) }
    layout.put(site, group, bin)
  }

  settle(site, edit layout)
  layout.bin_of.map(bin => bin else -1)
}

test "a group goes home once another has made room by going home" {
  site = site_of(tens([7, 6, 4, 3, 1]), in_bins([2, 0, 0, 1, 1]))
  expect settled(site, [2, 0, 1, 0, 1]) == [2, 0, 0, 1, 1]
}

test "an emptied bin is only used again by a group that's alone, and then others follow" {
  site = site_of(tens([5, 3, 2]), in_bins([1, 0, 0]))
  expect settled(site, [1, 1, 1]) == [1, 1, 1]

  chain = site_of(tens([5, 3, 2, 1]), in_bins([2, 0, 0, 1]))
  expect settled(chain, [2, 1, 2, 2]) == [2, 0, 0, 2]
}

test "a group that's left alone goes to its empty home" {
  site = site_of(tens([6, 3, 2, 11]), in_bins([2, 0, 2, 1]))
  expect settled(site, [2, 1, 1]) == [2, 0, 2]
}

test "an added bin gives way to a present one that's emptied" {
  site = site_of(tens([11, 6, 3, 2]), in_bins([1, 0, 0]))
  expect settled(site, [0, 1, 3]) == [0, 0, 1]
}

test "a split group goes where most of it is, unless it's pinned" {
  problem = Problem { ..tens([2, 2, 2, 1]), together: [(0, 1), (1, 2)] }
  expect settled(site_of(problem, in_bins([0, 1, 1, 1])), [0, 1]) == [1, 1]
  expect settled(site_of(problem, in_bins([0, 1, 1, 1], pinned: [0])), [0, 1]) == [0, 1]
}

test "when it may reopen bins, it keeps the lightest groups that fit in each" {
  site = site_of(tens([9, 5, 1, 1]), in_bins([0, 1, 0, 0]))
  var layout = Layout(site)
  settle(site, edit layout, may_reopen: true)
  expect layout.bin_of == [none, 1, 0, 0]
}
