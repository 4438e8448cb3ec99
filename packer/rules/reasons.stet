// Which reason an unplaceable item is given, in the words of NOTES.md. Only claims use this module.

part reasons_proofs

import ../check/packing { Bin, Reason, fits_nowhere, size_of }
import ../common/problem { Problem }

// Whether this is the first of the item's reasons to be unplaceable.
pub spec fn is_first_reason(problem: Problem, item: Int, reason: Reason) -> Bool {
  group = group_of(problem, item)
  match reason {
    :too_large(measure) => is_first_excess(problem, [item], measure)
    :group_too_large(measure) =>
      has_room_for(problem, [item]) and is_first_excess(problem, group, measure)
    :group_marked_apart(first, second) => has_room_for(problem, [item])
      and has_room_for(problem, group)
      and first_pair_in_group(problem, item) == (first, second)
  }
}

// The item and all that `together` pairs tie it to, in ascending order.
pub spec fn group_of(problem: Problem, item: Int) -> List<Int> {
  range_list(0, problem.items.size).filter(other => are_tied(problem.together, item, other))
}

// Whether a chain of these pairs leads from one item to the other.
pub spec fn are_tied(pairs: [(Int, Int)], one: Int, other: Int) -> Bool {
  (a, b) = pairs.last() else return one == other
  earlier = pairs[..pairs.size - 1]
  are_tied(earlier, one, other)
    or (are_tied(earlier, one, a) and are_tied(earlier, b, other))
    or (are_tied(earlier, one, b) and are_tied(earlier, a, other))
}

pub spec fn total_size(problem: Problem, items: [Int], measure: Int) -> Int {
  items.sum(item => size_of(problem, item, measure))
}

pub spec fn has_room_for(problem: Problem, items: [Int]) -> Bool {
  every measure, limit in problem.capacity { total_size(problem, items, measure) <= limit }
}

pub spec fn is_first_excess(problem: Problem, items: [Int], measure: Int) -> Bool {
  0 <= measure < problem.capacity.size
    and total_size(problem, items, measure) > problem.capacity[measure]
    and every earlier in 0..measure {
      total_size(problem, items, earlier) <= problem.capacity[earlier]
    }
}

// The first pair that's marked apart though both of its items are in this item's group.
pub spec fn first_pair_in_group(problem: Problem, item: Int) -> (Int, Int)? {
  at = try problem.apart.find_where(pair => {
    are_tied(problem.together, item, pair.0) and are_tied(problem.together, item, pair.1)
  })

  problem.apart[at]
}
