// Works out bounds from the groups, and shows that they hold for every packing of the items.

part lower_bound_proofs

import ../check/clique_check { clash, clash_with, is_clique }
import ../check/packing { Bin, is_packing }
import ../common/groups { Group, Grouping, are_marked_apart, are_separate, conflicts_are_marked }
import ../common/problem { Problem }
import ../rules/reasons {
  bin_has_room_for, group_stays_together, group_is_distinct, subset_is_no_larger, total_size,
}
import ./size_bound { fits_in, is_packing_of, size_bound }

pub type NotAClique {}

// Returns the better of the bound from the sizes, and the size of this clique of groups. The clique
// is only a proposal, so it's checked if the bound would rest on it.
pub fn lower_bound(problem: Problem, grouping: Grouping, clique: [Int]) -> Int fails NotAClique {
  proved require problem.is_well_formed()
  proved require every group in grouping.groups { group.is_group_of(problem) }
  proved require are_separate(grouping.groups, grouping.unplaceable)
  proved require conflicts_are_marked(problem, grouping.groups)

  claim if succeeds {
    every bins: List<Bin> {
      if is_packing(bins, problem, grouping.unplaceable) { result <= bins.size }
    }
  }

  by_sizes = bound_by_sizes(problem, grouping)
  if by_sizes >= clique.size { return by_sizes }
  if not is_clique(problem.capacity, grouping.groups, clique) { fail NotAClique {} }

  prove every bins: List<Bin> {
    if is_packing(bins, problem, grouping.unplaceable) { clique.size <= bins.size }
  } by {
    each_member_needs_a_bin(problem, grouping, bins, clique)
  }

  clique.size
}

// Returns the best of the bounds from each measure's sizes.
fn bound_by_sizes(problem: Problem, grouping: Grouping) -> Int {
  proved require problem.is_well_formed()
  proved require every group in grouping.groups { group.is_group_of(problem) }
  proved require are_separate(grouping.groups, grouping.unplaceable)

  claim every bins: List<Bin> {
    if is_packing(bins, problem, grouping.unplaceable) { result <= bins.size }
  }

  var bound = 0
  for measure, limit in problem.capacity {
    sizes = grouping.groups.map(group => group.sizes[measure])
    needed = size_bound(sizes, limit)
    prove every bins: List<Bin> {
      if is_packing(bins, problem, grouping.unplaceable) { needed <= bins.size }
    } by {
      packing_packs_the_sizes(problem, grouping, bins, measure)
    }

    bound = max(bound, needed)
  }

  bound
}
