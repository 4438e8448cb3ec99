// Checks that moves are only repairs, as they have to be to exceed the limit. It works from the
// items alone, without the site or the layout that chose the moves.
//
// `starts` has each item's present bin, and `ends` has its bin in the answer.

import ./groups { find_roots }
import ./problem { Problem }

// Whether no group whose items all left their bins would fit back in one of those, beside the
// groups that stayed there. Then every move is out of a broken bin, since a sound one would take it
// back.
pub fn are_only_repairs(problem: Problem, starts: [Int?], ends: [Int?]) -> Bool {
  proved require problem.is_well_formed()
  proved require starts.size == problem.items.size and ends.size == problem.items.size

  roots = find_roots(problem)
  kept = bins_kept(roots, starts, ends)
  is_too_large = too_large_to_return(problem, roots, starts, kept)

  // Has a group's root and a bin, if one that stayed there is marked apart from it.
  var barred = Set<(Int, Int)>()
  for (a, b) in problem.apart {
    if kept[b] is some(bin) { barred.add((roots[a], bin)) }
    if kept[a] is some(bin) { barred.add((roots[b], bin)) }
  }

  for item, start in starts {
    if start is some(bin) and ends[item] is not none and kept[item] is none {
      if not is_too_large[item] and not barred.has((roots[item], bin)) { return false }
    }
  }

  true
}

// Returns each item's bin in the answer, if any of its group stayed where it was.
fn bins_kept(roots: [Size], starts: [Int?], ends: [Int?]) -> List<Int?> {
  var stayed = Set<Int>()
  for item, start in starts {
    if start is not none and start == ends[item] { stayed.add(roots[item]) }
  }

  List.filled_by(ends.size, item => if stayed.has(roots[item]) { ends[item] } else { none })
}

// For each item, returns whether its group and those that stayed in its present bin are over a
// capacity.
fn too_large_to_return(
  problem: Problem,
  roots: [Size],
  starts: [Int?],
  kept: [Int?],
) -> List<Bool> {
  groups: List<Int?> = roots.map(root => root)
  var is_too_large = List.filled(starts.size, false)
  for measure, limit in problem.capacity {
    (of_group, of_bin) = (totals_by(problem, groups, measure), totals_by(problem, kept, measure))
    is_too_large = List.filled_by(starts.size, item => {
      is_too_large[item]
        or (of_group.get(groups[item]) else 0) + (of_bin.get(starts[item]) else 0) > limit
    })
  }

  is_too_large
}

// Adds up the sizes of the items that have each key.
fn totals_by(problem: Problem, keys: [Int?], measure: Int) -> Map<Int?, i128> {
  var totals = Map<Int?, i128>()
  for item, key in keys { totals.get_or_insert(key, 0) += problem.items[item][measure] }
  totals
}
