// Why no valid assignment of the groups can beat a clique, or a bound from their sizes.

part of lower_bound

proof fn each_member_needs_a_bin(
  capacity: [Int],
  groups: [Group],
  assignment: Assignment,
  clique: [Int],
) {
  require have_sizes_for(groups, capacity), assignment.is_valid(capacity, groups)
  require clique.all_distinct(member => member)
  require every member in clique { 0 <= member < groups.size }
  require clash_with(capacity, groups, clique, clique)
  claim clique.size <= assignment.bin_count

  prove every one in clique {
    every other in clique {
      if one < other { assignment.bin_of[one] != assignment.bin_of[other] }
    }
  } by {
    clashing_groups_never_share(capacity, groups, assignment, one, other)
  }

  pigeonhole_in_range(
    clique,
    member => assignment.bin_of.get(member) else -1,
    0,
    assignment.bin_count,
  )
}

proof fn clashing_groups_never_share(
  capacity: [Int],
  groups: [Group],
  assignment: Assignment,
  one: Int,
  other: Int,
) {
  require have_sizes_for(groups, capacity), assignment.is_valid(capacity, groups)
  require 0 <= one < other < groups.size, clash(capacity, groups, one, other)
  claim assignment.bin_of[one] != assignment.bin_of[other]

  bin = assignment.bin_of[one]
  if assignment.bin_of[other] == bin {
    prove every measure in 0..capacity.size {
      size_at(groups, one, measure) + size_at(groups, other, measure)
        <= assignment.load(groups, bin, measure)
    }
  }
}

// The groups' sizes in one measure, as the first `count` of the bins divide them up.
spec fn sizes_by_bin(
  groups: [Group],
  assignment: Assignment,
  measure: Int,
  count: Int,
) -> List<List<Int>> {
  decreases count
  claim result.size == max(count, 0)

  if count <= 0 { return [] }
  sizes_by_bin(groups, assignment, measure, count - 1)
    + [groups_in(assignment, count - 1, count).map(number => size_at(groups, number, measure))]
}

// The numbers of the groups that are in this range of bins.
spec fn groups_in(assignment: Assignment, from: Int, to: Int) -> List<Int> {
  range_list(0, assignment.bin_of.size)
    .filter(number => { from <= (assignment.bin_of.get(number) else -1) < to })
}

proof fn assignment_packs_the_sizes(
  capacity: [Int],
  groups: [Group],
  assignment: Assignment,
  measure: Int,
  sizes: [Int],
) {
  require assignment.is_valid(capacity, groups), 0 <= measure < capacity.size
  require sizes.size == groups.size
  require every number, size in sizes { size == size_at(groups, number, measure) }
  claim is_packing_of(
    sizes_by_bin(groups, assignment, measure, assignment.bin_count),
    sizes,
    capacity[measure],
  )

  no_size_is_lost(groups, assignment, measure, assignment.bin_count)
  each_bin_fits(capacity, groups, assignment, measure, assignment.bin_count)
  all = groups_in(assignment, 0, assignment.bin_count)
  prove all.map(number => size_at(groups, number, measure)) == sizes
}

proof fn no_size_is_lost(groups: [Group], assignment: Assignment, measure: Int, count: Int) {
  require count >= 0
  decreases count
  claim is_permutation(
    sizes_by_bin(groups, assignment, measure, count).flat_map(bin => bin),
    groups_in(assignment, 0, count).map(number => size_at(groups, number, measure)),
  )

  if count > 0 {
    no_size_is_lost(groups, assignment, measure, count - 1)
    so_far = groups_in(assignment, 0, count)
    in_turn = groups_in(assignment, 0, count - 1) + groups_in(assignment, count - 1, count)
    prove is_permutation(in_turn, so_far)
    permutation_map(in_turn, so_far, number => size_at(groups, number, measure))
  }
}

proof fn each_bin_fits(
  capacity: [Int],
  groups: [Group],
  assignment: Assignment,
  measure: Int,
  count: Int,
) {
  require assignment.is_valid(capacity, groups), 0 <= measure < capacity.size
  require 0 <= count <= assignment.bin_count
  decreases count
  claim every sizes in sizes_by_bin(groups, assignment, measure, count) {
    fits_in(sizes, capacity[measure])
  }

  if count > 0 {
    each_bin_fits(capacity, groups, assignment, measure, count - 1)
  }
}
