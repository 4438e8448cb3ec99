import ../common/problem { Problem }
import /tests/helpers/samples { in_bins, site_of, tens }

test "a new layout has just the pinned groups, and counts the others as moved" {
  layout = Layout(site_of(tens([5, 4, 3, 2]), in_bins([0, 1, 1], pinned: [1])))
  expect layout.loads == [[], [1]] and layout.spare == [[10], [6]]
  expect (layout.bins_in_use, layout.moves) == (1, 2)
}

test "a bin accepts a group that fits, unless it has one that's marked apart" {
  problem = Problem { ..tens([7, 6, 4, 3, 2]), apart: [(1, 3), (1, 4), (0, 4)] }
  site = site_of(problem, in_bins([0, 1], pinned: [1]))
  expect [0, 2, 3, 4].map(group => Layout(site).accepts(site, group, 1))
    == [false, true, false, false]
}

type Few = Int where 0 <= it < 4
type Step = put(Few, Few) | lift(Few)

test "its counts stay true, whatever is put and lifted" (steps: List<Step>) {
  // The first group is split, and the last is new.
  problem = Problem { ..tens([2, 2, 3, 2, 1]), together: [(0, 1)] }
  site = site_of(problem, in_bins([0, 1, 1, 2]))
  var layout = Layout(site), bin_of = List<Int?>.filled(4, none)
  expect layout.add_bin(site) == 3
  for step in steps {
    match step {
      :put(group, bin) => {
        layout.put(site, group, bin)
        bin_of[group] = bin
      }
      :lift(group) => {
        layout.lift(site, group)
        bin_of[group] = none
      }
    }

    for bin, load in layout.loads {
      expect load.sorted() == [0, 1, 2, 3].filter(group => bin_of[group] == bin)
      expect layout.spare[bin] == [10 - load.sum(group => 4 - group)]
    }

    expect layout.bins_in_use == layout.loads.count(load => not load.is_empty())
    expect layout.moves == [(0, 0), (0, 1), (1, 1), (2, 2)].count(((g, home)) => bin_of[g] != home)
  }
}
