// Works out bounds from the groups, and shows that they hold for every packing of the items.

part lower_bound_proofs

import ./groups { Group, Grouping, are_separate }
import ./packing { Bin, is_packing }
import ./problem { Problem }
import ./reasons { group_stays_together, group_is_distinct, subset_is_no_larger, total_size }
import ./size_bound { Split, fits_in, is_packing_of, size_bound }

// Returns the best of the bounds from each measure's sizes.
pub fn bound_by_sizes(problem: Problem, grouping: Grouping) -> Int {
  proved require problem.is_well_formed()
  proved require every group in grouping.groups { group.is_group_of(problem) }
  proved require are_separate(grouping.groups, grouping.unplaceable)

  claim every bins: List<Bin> {
    if is_packing(bins, problem, grouping.unplaceable) { result <= bins.size }
  }

  var bound = 0
  for measure, limit in problem.capacity {
    invariant every bins: List<Bin> {
      if is_packing(bins, problem, grouping.unplaceable) { bound <= bins.size }
    }

    sizes = grouping.groups.map(group => group.sizes[measure])
    needed = size_bound(sizes, limit)
    prove every bins: List<Bin> {
      if is_packing(bins, problem, grouping.unplaceable) { needed <= bins.size }
    } by {
      packing_packs_the_sizes(problem, grouping, bins, measure)
      prove sizes == grouping.groups.map(group => size_in(group, measure))
      split = Split { bins: sizes_by_bin(grouping.groups, bins, measure, bins.size) }
      prove is_packing_of(split.bins, sizes, limit)
    }

    bound = max(bound, needed)
  }

  bound
}
