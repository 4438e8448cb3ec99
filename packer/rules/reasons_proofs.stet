// Why no bin could hold an item that has a reason to be unplaceable.

part of reasons

pub proof fn reason_is_an_obstacle(problem: Problem, item: Int, reason: Reason) {
  require problem.is_well_formed(), problem.has_item(item), is_first_reason(problem, item, reason)
  claim fits_nowhere(problem, item)

  prove every bin: Bin {
    if bin.is_allowed(problem) { not bin.items.has(item) }
  } by {
    if bin.items.has(item) {
      group_stays_together(problem, bin, item)
      group_is_distinct(problem, item)
      bin_has_room_for(problem, bin, group_of(problem, item))
    }
  }
}

// A bin that obeys the pairs has all of an item's group, or none of it.
pub proof fn group_stays_together(problem: Problem, bin: Bin, item: Int) {
  require bin.obeys_pairs(problem)
  claim every other in group_of(problem, item) { bin.items.has(other) == bin.items.has(item) } by {
    tied_items_stay_together(problem.together, bin.items, item, other)
  }
}

proof fn tied_items_stay_together(pairs: [(Int, Int)], items: [Int], one: Int, other: Int) {
  require every pair in pairs { items.has(pair.0) == items.has(pair.1) }
  claim if are_tied(pairs, one, other) { items.has(one) == items.has(other) }

  if pairs.last() is some((a, b)) {
    earlier = pairs[..pairs.size - 1]
    tied_items_stay_together(earlier, items, one, other)
    tied_items_stay_together(earlier, items, one, a)
    tied_items_stay_together(earlier, items, one, b)
    tied_items_stay_together(earlier, items, a, other)
    tied_items_stay_together(earlier, items, b, other)
  }
}

pub proof fn group_is_distinct(problem: Problem, item: Int) {
  claim group_of(problem, item).all_distinct(each => each)
}

// A bin that's within capacity has room for any of its own items.
pub proof fn bin_has_room_for(problem: Problem, bin: Bin, items: [Int]) {
  require problem.is_well_formed(), bin.is_within_capacity(problem)
  require items.all_distinct(item => item), every item in items { bin.items.has(item) }
  claim has_room_for(problem, items)

  prove every measure, limit in problem.capacity {
    total_size(problem, items, measure) <= limit
  } by {
    subset_is_no_larger(problem, items, bin.items, measure)
  }
}

pub proof fn subset_is_no_larger(problem: Problem, subset: [Int], items: [Int], measure: Int) {
  require problem.is_well_formed()
  require subset.all_distinct(item => item), every item in subset { items.has(item) }
  claim total_size(problem, subset, measure) <= total_size(problem, items, measure)

  if subset.last() is some(last) and items.find_where(item => item == last) is some(at) {
    subset_is_no_larger(problem, subset[..subset.size - 1], items.without(at), measure)
  }
}
