import ../common/present { PresentError }
import /tests/helpers/samples { in_bins, plain_of, random_present, random_problem, site_of, tens }
import ./repair { repair }

test "loads that are already there are matched with no moves, in any order" {
  (problem, present) =
    (tens([5, 5, 5, 3, 3, 3, 3, 2, 2]), in_bins([0, 2, 2, 0, 1, 1, 1, 0, 3], [7, 8]))
  (site, plain) = (site_of(problem, present), plain_of(problem, present).0)
  loads = loads_of(site, plain, repair(site).layout)
  expect layout_of(site, plain, loads).moves == 0
  expect layout_of(site, plain, loads.reversed()).moves == 0
}

test "each load goes to the bin that has most of it" {
  (problem, present) = (tens([6, 5, 3, 2, 1, 1]), in_bins([0, 1, 1, 2, 0, 0]))
  (site, plain) = (site_of(problem, present), plain_of(problem, present).0)
  expect layout_of(site, plain, [[1, 2, 4], [0, 3, 4]]).bin_of.filter_map(bin => bin)[..4]
    == [0, 1, 1, 0]
}

test "a packing keeps its loads and its pins, and only adds bins when it has to" (seed: u32) {
  problem = random_problem(seed, 30)
  present = random_present(problem, seed, retires: each(false, true))
  site = site_of(problem, present) catch PresentError(_) { return }
  plain = plain_of(problem, present).0
  loads = plain.first_packing(site)
  layout = layout_of(site, plain, loads)
  expect loads_of(site, plain, layout).sorted() == loads.map(load => load.sorted()).sorted()
  expect layout.loads.size == max(loads.size, site.numbers.size)
  for group, origin in site.origins {
    expect layout.bin_of[group] is some(bin) and (origin.pin else bin) == bin
  }
}
