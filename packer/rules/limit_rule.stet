// When moves may exceed the limit, in the words of NOTES.md. Only claims use this module.
//
// `starts` has each item's present bin, and `ends` has its bin in the answer. `retired` has the
// numbers of the retired bins.

import ../common/problem { Problem }
import ./reasons {
  are_tied, group_of, has_room_for, group_is_distinct, subset_is_no_larger, total_size,
}

// Every move is out of a broken bin, and no group whose items all left would fit back.
pub spec fn is_only_repair(problem: Problem, starts: [Int?], ends: [Int?], retired: [Int]) -> Bool {
  none_fits_back(problem, starts, ends, retired) and every item, start in starts {
    if start is some(from) and bin_at(ends, item) is some(to) and from != to {
      is_broken(problem, starts, retired, from)
    }
  }
}

pub spec fn none_fits_back(problem: Problem, starts: [Int?], ends: [Int?], retired: [Int]) -> Bool {
  every item, start in starts {
    if start is some(from)
        and not retired.has(from)
        and bin_at(ends, item) is not none
        and not has_stayed(problem, starts, ends, item) {
      not can_share(problem, group_of(problem, item) + stayers(problem, starts, ends, from))
    }
  }
}

// The bin is retired, or its items, with everything tied to them, can't share a bin or are now in
// several.
spec fn is_broken(problem: Problem, starts: [Int?], retired: [Int], bin: Int) -> Bool {
  items = tied_to_bin(problem, starts, bin)
  retired.has(bin)
    or not can_share(problem, items)
    or any item in items { bin_at(starts, item) is some(other) and other != bin }
}

spec fn tied_to_bin(problem: Problem, starts: [Int?], bin: Int) -> List<Int> {
  range_list(0, problem.items.size).filter(item => {
    any other, start in starts { start == bin and are_tied(problem.together, item, other) }
  })
}

// Whether some item of this one's group ends in its present bin.
pub spec fn has_stayed(problem: Problem, starts: [Int?], ends: [Int?], item: Int) -> Bool {
  any other, start in starts {
    start is not none and start == bin_at(ends, other) and are_tied(problem.together, item, other)
  }
}

// The items of the groups that stayed in this bin.
pub spec fn stayers(problem: Problem, starts: [Int?], ends: [Int?], bin: Int) -> List<Int> {
  range_list(0, problem.items.size).filter(item => {
    bin_at(ends, item) == bin and has_stayed(problem, starts, ends, item)
  })
}

pub spec fn can_share(problem: Problem, items: [Int]) -> Bool {
  has_room_for(problem, items)
    and every pair in problem.apart { not (items.has(pair.0) and items.has(pair.1)) }
}

pub spec fn bin_at(bins: [Int?], item: Int) -> Int? {
  if 0 <= item < bins.size { bins[item] } else { none }
}

// A bin that isn't broken would take back any group that left it.
pub proof fn only_broken_bins_lose_groups(
  problem: Problem,
  starts: [Int?],
  ends: [Int?],
  retired: [Int],
) {
  require problem.is_well_formed(),
    starts.size == problem.items.size,
    ends.size == problem.items.size
  require every pair in problem.together { ends[pair.0] == ends[pair.1] }
  require none_fits_back(problem, starts, ends, retired)
  claim is_only_repair(problem, starts, ends, retired)

  prove every item, start in starts {
    if start is some(from) and ends[item] is some(to) and from != to {
      is_broken(problem, starts, retired, from)
    }
  } by {
    if start is some(from) and ends[item] is some(to) and from != to {
      move_is_from_a_broken_bin(problem, starts, ends, retired, item, from)
    }
  }
}

proof fn move_is_from_a_broken_bin(
  problem: Problem,
  starts: [Int?],
  ends: [Int?],
  retired: [Int],
  item: Int,
  from: Int,
) {
  require problem.is_well_formed(),
    starts.size == problem.items.size,
    ends.size == problem.items.size
  require every pair in problem.together { ends[pair.0] == ends[pair.1] }
  require none_fits_back(problem, starts, ends, retired)
  require problem.has_item(item), starts[item] == from, ends[item] is some(to) and to != from
  claim is_broken(problem, starts, retired, from)

  prove every one in 0..ends.size {
    every other in 0..ends.size {
      if are_tied(problem.together, one, other) {
        are_tied(problem.together, other, one) and bin_at(ends, one) == bin_at(ends, other)
      }
    }
  } by {
    ties_go_both_ways(problem.together, one, other)
    tied_items_end_together(problem.together, ends, one, other)
  }

  if not is_broken(problem, starts, retired, from) {
    (all, group, stayed) = (
      tied_to_bin(problem, starts, from),
      group_of(problem, item),
      stayers(problem, starts, ends, from),
    )
    prove every other in group { all.has(other) }
    prove every other in stayed { all.has(other) }
    prove not has_stayed(problem, starts, ends, item)
    group_is_distinct(problem, item)
    prove stayed.all_distinct(each => each)
    prove (group + stayed).all_distinct(each => each)
    prove has_room_for(problem, group + stayed) by {
      prove every measure in 0..problem.capacity.size {
        total_size(problem, group + stayed, measure) <= total_size(problem, all, measure)
      } by {
        subset_is_no_larger(problem, group + stayed, all, measure)
      }
    }
  }
}

proof fn ties_go_both_ways(pairs: [(Int, Int)], one: Int, other: Int) {
  claim are_tied(pairs, one, other) == are_tied(pairs, other, one)

  if pairs.last() is some((a, b)) {
    earlier = pairs[..pairs.size - 1]
    ties_go_both_ways(earlier, one, other)
    ties_go_both_ways(earlier, one, a)
    ties_go_both_ways(earlier, one, b)
    ties_go_both_ways(earlier, a, other)
    ties_go_both_ways(earlier, b, other)
  }
}

proof fn tied_items_end_together(pairs: [(Int, Int)], ends: [Int?], one: Int, other: Int) {
  require every pair in pairs { bin_at(ends, pair.0) == bin_at(ends, pair.1) }
  claim if are_tied(pairs, one, other) { bin_at(ends, one) == bin_at(ends, other) }

  if pairs.last() is some((a, b)) {
    earlier = pairs[..pairs.size - 1]
    tied_items_end_together(earlier, ends, one, other)
    tied_items_end_together(earlier, ends, one, a)
    tied_items_end_together(earlier, ends, one, b)
    tied_items_end_together(earlier, ends, a, other)
    tied_items_end_together(earlier, ends, b, other)
  }
}
