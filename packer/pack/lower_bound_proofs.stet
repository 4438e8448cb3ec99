// How any packing of the items is also a packing of the groups.

part of lower_bound

// The number of the first bin that has the group's first item, or -1.
spec fn home_of(group: Group, bins: [Bin]) -> Int {
  first = group.items.first() else return -1
  bins.find_where(bin => bin.items.has(first)) else -1
}

proof fn group_has_a_home(problem: Problem, grouping: Grouping, bins: [Bin], group: Group) {
  require grouping.groups.has(group), group.is_group_of(problem)
  require are_separate(grouping.groups, grouping.unplaceable)
  require is_packing(bins, problem, grouping.unplaceable)
  claim 0 <= home_of(group, bins) < bins.size
  claim every item in group.items { bins[home_of(group, bins)].items.has(item) }

  group_stays_together(problem, bins[home_of(group, bins)], group.items[0])
}

proof fn each_member_needs_a_bin(problem: Problem, grouping: Grouping, bins: [Bin], clique: [Int]) {
  require problem.is_well_formed()
  require every group in grouping.groups { group.is_group_of(problem) }
  require are_separate(grouping.groups, grouping.unplaceable)
  require conflicts_are_marked(problem, grouping.groups)
  require is_packing(bins, problem, grouping.unplaceable)
  require clique.all_distinct(member => member)
  require every member in clique { 0 <= member < grouping.groups.size }
  require clash_with(problem.capacity, grouping.groups, clique, clique)
  claim clique.size <= bins.size

  groups = grouping.groups
  homes = groups.map(group => home_of(group, bins))
  prove every member in clique {
    0 <= homes[member] < bins.size
      and every item in groups[member].items { bins[homes[member]].items.has(item) }
  } by {
    group_has_a_home(problem, grouping, bins, groups[member])
  }

  prove every one in clique {
    every other in clique {
      if one < other { homes[one] != homes[other] }
    }
  } by {
    clashing_groups_never_share(problem, groups, bins[homes[one]], one, other)
  }

  pigeonhole_in_range(clique, member => homes.get(member) else -1, 0, bins.size)
}

proof fn clashing_groups_never_share(
  problem: Problem,
  groups: [Group],
  bin: Bin,
  one: Int,
  other: Int,
) {
  require problem.is_well_formed(), 0 <= one < other < groups.size
  require groups[one].is_group_of(problem), groups[other].is_group_of(problem)
  require are_separate(groups, []), conflicts_are_marked(problem, groups)
  require bin.is_allowed(problem), clash(problem.capacity, groups, one, other)
  claim not every item in groups[one].items + groups[other].items { bin.items.has(item) }

  items = groups[one].items + groups[other].items
  if every item in items { bin.items.has(item) } {
    group_is_distinct(problem, groups[one].items[0])
    group_is_distinct(problem, groups[other].items[0])
    bin_has_room_for(problem, bin, items)
  }
}

spec fn size_in(group: Group, measure: Int) -> Int { group.sizes.get(measure) else 0 }

// The groups' sizes in one measure, as the first `count` of these bins divide them up.
spec fn sizes_by_bin(groups: [Group], bins: [Bin], measure: Int, count: Int) -> List<List<Int>> {
  decreases count
  claim result.size == max(count, 0)

  if count <= 0 { return [] }
  at_home = groups.filter(group => home_of(group, bins) == count - 1)
  sizes_by_bin(groups, bins, measure, count - 1) + [at_home.map(group => size_in(group, measure))]
}

proof fn packing_packs_the_sizes(problem: Problem, grouping: Grouping, bins: [Bin], measure: Int) {
  require problem.is_well_formed(), 0 <= measure < problem.capacity.size
  require every group in grouping.groups { group.is_group_of(problem) }
  require are_separate(grouping.groups, grouping.unplaceable)
  require is_packing(bins, problem, grouping.unplaceable)
  claim is_packing_of(
    sizes_by_bin(grouping.groups, bins, measure, bins.size),
    grouping.groups.map(group => size_in(group, measure)),
    problem.capacity[measure],
  )

  groups = grouping.groups
  prove every group in groups {
    0 <= home_of(group, bins) < bins.size
      and every item in group.items { bins[home_of(group, bins)].items.has(item) }
  } by {
    group_has_a_home(problem, grouping, bins, group)
  }

  no_size_is_lost(groups, bins, measure, bins.size)
  each_bin_fits(problem, groups, bins, measure, bins.size)
}

proof fn no_size_is_lost(groups: [Group], bins: [Bin], measure: Int, count: Int) {
  require count >= 0
  decreases count
  claim is_permutation(
    sizes_by_bin(groups, bins, measure, count).flat_map(bin => bin),
    groups.filter(group => 0 <= home_of(group, bins) < count).map(group => size_in(group, measure)),
  )

  if count > 0 {
    no_size_is_lost(groups, bins, measure, count - 1)
    so_far = groups.filter(group => 0 <= home_of(group, bins) < count)
    earlier = groups.filter(group => 0 <= home_of(group, bins) < count - 1)
    latest = groups.filter(group => home_of(group, bins) == count - 1)
    prove is_permutation(earlier + latest, so_far)
    permutation_map(earlier + latest, so_far, group => size_in(group, measure))
  }
}

proof fn each_bin_fits(problem: Problem, groups: [Group], bins: [Bin], measure: Int, count: Int) {
  require problem.is_well_formed(), 0 <= measure < problem.capacity.size, 0 <= count <= bins.size
  require every group in groups { group.is_group_of(problem) }
  require are_separate(groups, [])
  require every bin in bins { bin.is_allowed(problem) }
  require every group in groups {
    0 <= home_of(group, bins) < bins.size
      and every item in group.items { bins[home_of(group, bins)].items.has(item) }
  }

  decreases count
  claim every sizes in sizes_by_bin(groups, bins, measure, count) {
    fits_in(sizes, problem.capacity[measure])
  }

  if count > 0 {
    each_bin_fits(problem, groups, bins, measure, count - 1)
    items_add_up(problem, groups, bins, measure, count - 1)
    items_are_distinct(problem, groups, bins, count - 1)
    subset_is_no_larger(problem, items_at(groups, bins, count - 1), bins[count - 1].items, measure)
  }
}

// The items of the groups whose home is this bin.
spec fn items_at(groups: [Group], bins: [Bin], number: Int) -> List<Int> {
  claim every item in result {
    any group in groups { home_of(group, bins) == number and group.items.has(item) }
  }

  last = groups.last() else return []
  earlier = items_at(groups[..groups.size - 1], bins, number)
  if home_of(last, bins) == number { earlier + last.items } else { earlier }
}

proof fn items_add_up(problem: Problem, groups: [Group], bins: [Bin], measure: Int, number: Int) {
  require problem.is_well_formed(), 0 <= measure < problem.capacity.size
  require every group in groups { group.is_group_of(problem) }
  claim fits_in(
    groups.filter(group => home_of(group, bins) == number).map(group => size_in(group, measure)),
    total_size(problem, items_at(groups, bins, number), measure),
  )

  if groups.size > 0 {
    items_add_up(problem, groups[..groups.size - 1], bins, measure, number)
  }
}

proof fn items_are_distinct(problem: Problem, groups: [Group], bins: [Bin], number: Int) {
  require are_separate(groups, []), every group in groups { group.is_group_of(problem) }
  claim items_at(groups, bins, number).all_distinct(item => item)

  if groups.last() is some(last) {
    items_are_distinct(problem, groups[..groups.size - 1], bins, number)
    group_is_distinct(problem, last.items[0])
  }
}
