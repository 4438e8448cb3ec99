// How any packing of the items is also a valid assignment of the groups.

part of assignment

pub proof fn packing_assigns_the_groups(problem: Problem, grouping: Grouping, bins: [Bin]) {
  require problem.is_well_formed(), grouping.is_grouping_of(problem)
  require is_packing(bins, problem, grouping.unplaceable)
  claim assignment_in(bins, grouping.groups).is_valid(problem.capacity, grouping.groups)

  groups = grouping.groups
  prove every group in groups {
    0 <= home_of(group, bins) < bins.size
      and every item in group.items { bins[home_of(group, bins)].items.has(item) }
  } by {
    group_has_a_home(problem, grouping, bins, group)
  }

  prove every group in groups {
    every size in group.sizes { size >= 0 }
  }

  prove every group in groups {
    every other in group.conflicts { home_of(groups[other], bins) != home_of(group, bins) }
  }

  prove every bin in 0..bins.size {
    every measure, limit in problem.capacity {
      assignment_in(bins, groups).load(groups, bin, measure) <= limit
    }
  } by {
    items_add_up(problem, groups, bins, measure, bin)
    items_are_distinct(problem, groups, bins, bin)
    subset_is_no_larger(problem, items_at(groups, bins, bin), bins[bin].items, measure)
  }
}

proof fn group_has_a_home(problem: Problem, grouping: Grouping, bins: [Bin], group: Group) {
  require grouping.groups.has(group), group.is_group_of(problem)
  require are_separate(grouping.groups, grouping.unplaceable)
  require is_packing(bins, problem, grouping.unplaceable)
  claim 0 <= home_of(group, bins) < bins.size
  claim every item in group.items { bins[home_of(group, bins)].items.has(item) }

  group_stays_together(problem, bins[home_of(group, bins)], group.items[0])
}

// The items of the groups whose home is this bin.
spec fn items_at(groups: [Group], bins: [Bin], number: Int) -> List<Int> {
  claim every item in result {
    any group in groups { home_of(group, bins) == number and group.items.has(item) }
  }

  last = groups.last() else return []
  earlier = items_at(groups[..groups.size - 1], bins, number)
  if home_of(last, bins) == number { earlier + last.items } else { earlier }
}

proof fn items_add_up(problem: Problem, groups: [Group], bins: [Bin], measure: Int, number: Int) {
  require problem.is_well_formed(), 0 <= measure < problem.capacity.size
  require every group in groups { group.is_group_of(problem) }
  claim assignment_in(bins, groups).load(groups, number, measure)
    == total_size(problem, items_at(groups, bins, number), measure)

  if groups.size > 0 {
    items_add_up(problem, groups[..groups.size - 1], bins, measure, number)
  }
}

proof fn items_are_distinct(problem: Problem, groups: [Group], bins: [Bin], number: Int) {
  require are_separate(groups, []), every group in groups { group.is_group_of(problem) }
  claim items_at(groups, bins, number).all_distinct(item => item)

  if groups.last() is some(last) {
    items_are_distinct(problem, groups[..groups.size - 1], bins, number)
    group_is_distinct(problem, last.items[0])
  }
}
