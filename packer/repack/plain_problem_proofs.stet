// How a packing that keeps the items' pins also keeps their groups'.

part of plain_problem

// A group only has a pin if one of its items is pinned in that bin.
spec fn are_pins_of(pins: [Int?], groups: [Group], present: Present) -> Bool {
  pins.size == groups.size and every group, pin in pins {
    if pin is some(number) {
      any item in groups[group].items {
        present.pinned.has(item) and present.placed.has((item, number))
      }
    }
  }
}

proof fn packing_keeps_the_pins(
  problem: Problem,
  grouping: Grouping,
  present: Present,
  pins: [Int?],
  bins: [NumberedBin],
) {
  require grouping.is_grouping_of(problem), present.is_well_formed(problem.items.size)
  require are_pins_of(pins, grouping.groups, present)
  require is_pinned_packing(bins, problem, present, grouping.unplaceable)
  claim assignment_in(unnumbered(bins), grouping.groups).keeps_pins(pins)

  prove every group, pin in pins {
    if pin is some(number) {
      every bin in bins {
        bin.items.has(grouping.groups[group].items[0]) == (bin.number == number)
      }
    }
  } by {
    prove every at in 0..bins.size {
      every item in grouping.groups[group].items {
        bins[at].items.has(item) == bins[at].items.has(grouping.groups[group].items[0])
      }
    } by {
      group_stays_together(problem, unnumbered(bins)[at], grouping.groups[group].items[0])
    }
  }

  prove every group in grouping.groups { 0 <= home_of(group, unnumbered(bins)) < bins.size }
}
