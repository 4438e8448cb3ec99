// Works out bounds from the groups, and shows that they hold for every packing of the items.

part lower_bound_proofs

import ../check/clique_check { clash, clash_with, have_sizes_for, is_clique }
import ../check/packing { Bin, is_packing }
import ../common/catalog { Catalog }
import ../common/groups { Group, Grouping }
import ../common/problem { Problem }
import ../rules/assignment { Assignment, packing_assigns_the_groups, size_at }
import ./clique_bound { find_clique }
import ./size_bound { fits_in, is_packing_of, size_bound }

type NotAClique {}

// `catalog` has the same groups. It's only used to look for a clique.
pub fn lower_bound(problem: Problem, grouping: Grouping, catalog: Catalog) -> Int {
  proved require problem.is_well_formed() and grouping.is_grouping_of(problem)

  claim every bins: List<Bin> {
    if is_packing(bins, problem, grouping.unplaceable) { result <= bins.size }
  } by {
    packing_assigns_the_groups(problem, grouping, bins)
  }

  bound_for_groups(problem.capacity, grouping.groups, catalog)
}

// The same, for groups that needn't be those of a problem.
pub fn bound_for_groups(capacity: [Int], groups: [Group], catalog: Catalog) -> Int {
  proved require have_sizes_for(groups, capacity)

  claim every assignment: Assignment {
    if assignment.is_valid(capacity, groups) { result <= assignment.bin_count }
  }

  bound_with_clique(capacity, groups, find_clique(catalog)) catch _ {
    panic("no two groups in the clique that's found can share a bin")
  }
}

// Returns the better of the bound from the sizes, and the size of this clique of groups. The clique
// is only a proposal, so it's checked if the bound would rest on it.
fn bound_with_clique(capacity: [Int], groups: [Group], clique: [Int]) -> Int fails NotAClique {
  proved require have_sizes_for(groups, capacity)

  claim if succeeds {
    every assignment: Assignment {
      if assignment.is_valid(capacity, groups) { result <= assignment.bin_count }
    }
  }

  by_sizes = bound_by_sizes(capacity, groups)
  if by_sizes >= clique.size { return by_sizes }
  if not is_clique(capacity, groups, clique) { fail NotAClique {} }

  prove every assignment: Assignment {
    if assignment.is_valid(capacity, groups) { clique.size <= assignment.bin_count }
  } by {
    each_member_needs_a_bin(capacity, groups, assignment, clique)
  }

  clique.size
}

// Returns the best of the bounds from each measure's sizes.
fn bound_by_sizes(capacity: [Int], groups: [Group]) -> Int {
  proved require have_sizes_for(groups, capacity)

  claim every assignment: Assignment {
    if assignment.is_valid(capacity, groups) { result <= assignment.bin_count }
  }

  var bound = 0
  for measure, limit in capacity {
    sizes = groups.map(group => group.sizes[measure])
    needed = size_bound(sizes, limit)
    prove every assignment: Assignment {
      if assignment.is_valid(capacity, groups) { needed <= assignment.bin_count }
    } by {
      assignment_packs_the_sizes(capacity, groups, assignment, measure, sizes)
    }

    bound = max(bound, needed)
  }

  bound
}
