// Why a group that the check finds no room for wouldn't fit back.

part of limit_check

// The items before `end` that have this key.
spec fn with_key(keys: [Int?], key: Int?, end: Int) -> List<Int> {
  range_list(0, end).filter(item => bin_at(keys, item) == key)
}

spec fn exceeds(problem: Problem, groups: [Int?], group: Int?, kept: [Int?], bin: Int?) -> Bool {
  any measure, limit in problem.capacity {
    total_size(problem, with_key(groups, group, groups.size), measure)
        + total_size(problem, with_key(kept, bin, kept.size), measure)
      > limit
  }
}

spec fn is_barred(problem: Problem, roots: [Size], kept: [Int?], root: Int, bin: Int) -> Bool {
  any pair in problem.apart {
    (roots.get(pair.0) == root and bin_at(kept, pair.1) == bin)
      or (roots.get(pair.1) == root and bin_at(kept, pair.0) == bin)
  }
}

proof fn obstacle_keeps_it_out(
  problem: Problem,
  starts: [Int?],
  ends: [Int?],
  roots: [Size],
  groups: [Int?],
  kept: [Int?],
  item: Int,
  bin: Int,
) {
  require problem.is_well_formed(), are_roots(problem, roots), problem.has_item(item)
  require groups.size == roots.size, kept.size == roots.size, ends.size == roots.size
  require every each, root in roots { groups[each] == root }
  require every each, found in kept {
    found == if has_stayed(problem, starts, ends, each) { ends[each] } else { none }
  }

  require exceeds(problem, groups, groups[item], kept, bin)
    or is_barred(problem, roots, kept, roots[item], bin)
  claim not can_share(problem, group_of(problem, item) + stayers(problem, starts, ends, bin))

  prove group_of(problem, item) == with_key(groups, groups[item], groups.size)
  prove stayers(problem, starts, ends, bin) == with_key(kept, bin, kept.size) by {
    filter_same(
      range_list(0, kept.size),
      each => bin_at(ends, each) == bin and has_stayed(problem, starts, ends, each),
      each => bin_at(kept, each) == bin,
    )
  }

  (group, stayed) = (group_of(problem, item), stayers(problem, starts, ends, bin))
  prove every measure in 0..problem.capacity.size {
    total_size(problem, group + stayed, measure)
      == total_size(problem, group, measure) + total_size(problem, stayed, measure)
  }

  prove every each in 0..roots.size { group.has(each) == (roots[each] == roots[item]) }
  prove every each in 0..roots.size { stayed.has(each) == (kept[each] == bin) }
}
