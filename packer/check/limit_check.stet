// Checks that moves are only repairs, as they have to be to exceed the limit. It works from the
// items alone, without the site or the layout that chose the moves.
//
// `starts` has each item's present bin, and `ends` has its bin in the answer.

part limit_check_proofs

import ../common/groups { are_roots, find_roots }
import ../common/problem { Problem }
import ../rules/limit_rule { bin_at, can_share, has_stayed, none_fits_back, stayers }
import ../rules/reasons { group_of, has_room_for, total_size }
import ./packing { size_of }

// Whether no group whose items all left their bins would fit back in one of those, beside the
// groups that stayed there. Nothing fits back in a retired bin. Then every move is out of a broken
// bin, since any other would have room.
pub fn are_only_repairs(
  problem: Problem,
  starts: [Int?],
  ends: [Int?],
  retired: [Int] = [],
) -> Bool {
  proved require problem.is_well_formed()
  proved require starts.size == problem.items.size and ends.size == problem.items.size

  claim if result { none_fits_back(problem, starts, ends, retired) }

  roots = find_roots(problem)
  kept = bins_kept(roots, starts, ends)
  prove every item, bin in kept {
    bin == if has_stayed(problem, starts, ends, item) { ends[item] } else { none }
  }

  groups: List<Int?> = roots.map(root => root)
  is_too_large = too_large_to_return(problem, groups, starts, kept)

  // Has a group's root and a bin, if one that stayed there is marked apart from it.
  var barred = Set<(Int, Int)>()
  for (a, b) in problem.apart {
    invariant every (root, bin) in barred { is_barred(problem, roots, kept, root, bin) }

    if kept[b] is some(bin) { barred.add((roots[a], bin)) }
    if kept[a] is some(bin) { barred.add((roots[b], bin)) }
  }

  out_of_service = Set.of(retired)
  for item, start in starts {
    invariant every earlier in 0..item {
      if starts[earlier] is some(bin)
          and not retired.has(bin)
          and ends[earlier] is not none
          and kept[earlier] is none {
        not can_share(problem, group_of(problem, earlier) + stayers(problem, starts, ends, bin))
      }
    }

    if start is some(bin)
        and not out_of_service.has(bin)
        and ends[item] is not none
        and kept[item] is none {
      if not is_too_large[item] and not barred.has((roots[item], bin)) { return false }
      proof obstacle_keeps_it_out(problem, starts, ends, roots, groups, kept, item, bin)
    }
  }

  true
}

// Returns each item's bin in the answer, if any of its group stayed where it was.
fn bins_kept(roots: [Size], starts: [Int?], ends: [Int?]) -> List<Int?> {
  require starts.size == roots.size and ends.size == roots.size

  claim result.size == roots.size and every item, bin in result {
    bin
      == if (any other, start in starts {
        start is not none and start == ends[other] and roots[other] == roots[item]
      }) {
        ends[item]
      } else {
        none
      }
  }

  var stayed = Set<Int>()
  for item, start in starts {
    invariant every root: Int {
      stayed.has(root) == any other in 0..item {
        starts[other] is not none and starts[other] == ends[other] and roots[other] == root
      }
    }

    if start is not none and start == ends[item] { stayed.add(roots[item]) }
  }

  List.filled_by(ends.size, item => if stayed.has(roots[item]) { ends[item] } else { none })
}

// Whether each item's group and those that stayed in its present bin are over a capacity.
fn too_large_to_return(
  problem: Problem,
  groups: [Int?],
  starts: [Int?],
  kept: [Int?],
) -> List<Bool> {
  proved require problem.is_well_formed() and groups.size == problem.items.size
  proved require starts.size == groups.size and kept.size == groups.size

  claim result.size == groups.size and every item, is_over in result {
    if is_over { exceeds(problem, groups, groups[item], kept, starts[item]) }
  }

  var is_too_large = List.filled(starts.size, false)
  for measure, limit in problem.capacity {
    (of_group, of_bin) = (totals_by(problem, groups, measure), totals_by(problem, kept, measure))
    is_too_large = List.filled_by(starts.size, item => {
      is_too_large[item]
        or (of_group.get(groups[item]) else 0) + (of_bin.get(starts[item]) else 0) > limit
    })
  }

  is_too_large
}

// Adds up the sizes of the items that have each key.
fn totals_by(problem: Problem, keys: [Int?], measure: Int) -> Map<Int?, i128> {
  proved require problem.is_well_formed() and keys.size == problem.items.size
  proved require 0 <= measure < problem.capacity.size

  claim every key: Int? {
    (result.get(key) else 0) == total_size(problem, with_key(keys, key, keys.size), measure)
  }

  var totals = Map<Int?, i128>()
  for item, key in keys {
    invariant every each: Int? {
      (totals.get(each) else 0) == total_size(problem, with_key(keys, each, item), measure)
    }

    totals.get_or_insert(key, 0) += problem.items[item][measure]
  }

  totals
}
