// Merges the items that have to stay together, and sets aside those that fit nowhere. What's left
// is a simpler problem, in which every group fits in an empty bin.

part groups_proofs

import graph
import ../check/packing { Reason, Unplaceable, fits_nowhere }
import ../rules/reasons {
  are_tied, first_pair_in_group, group_of, has_room_for, is_first_excess, is_first_reason,
  reason_is_an_obstacle, total_size,
}
import ./problem { Problem }

// Items that go into a bin as one. An item that's in no `together` pair is a group by itself.
pub data Group {
  items: List<Int>,
  sizes: List<Int>,
  // The other groups that it can't share a bin with, in ascending order and without repeats.
  conflicts: List<Int> = [],
}

pub fn Group.is_apart_from(self, other: Int) -> Bool {
  @conflicts.get(@conflicts.partition_point(number => number < other)) == other
}

pub data Grouping { groups: List<Group>, unplaceable: List<Unplaceable> }

// The group is all that its first item is tied to, and its sizes are their totals.
pub spec fn Group.is_group_of(self, problem: Problem) -> Bool {
  @items.size > 0
    and problem.has_item(@items[0])
    and @items == group_of(problem, @items[0])
    and @sizes.size == problem.capacity.size
    and every measure, size in @sizes { size == total_size(problem, @items, measure) }
}

// No item is in two groups, or is both in a group and unplaceable.
pub spec fn are_separate(groups: [Group], unplaceable: [Unplaceable]) -> Bool {
  every number, group in groups {
    (every earlier in 0..number {
      every item in group.items { not groups[earlier].items.has(item) }
    }) and every entry in unplaceable { not group.items.has(entry.item) }
  }
}

// Each conflict is with a group that has an item marked apart from one of this group's.
pub spec fn conflicts_are_marked(problem: Problem, groups: [Group]) -> Bool {
  every group in groups {
    every other in group.conflicts {
      0 <= other < groups.size and are_marked_apart(problem, group.items, groups[other].items)
    }
  }
}

pub spec fn are_marked_apart(problem: Problem, items: [Int], others: [Int]) -> Bool {
  any pair in problem.apart {
    (items.has(pair.0) and others.has(pair.1)) or (items.has(pair.1) and others.has(pair.0))
  }
}

// Whether the bounds can rely on this grouping.
pub spec fn Grouping.is_grouping_of(self, problem: Problem) -> Bool {
  (every group in @groups { group.is_group_of(problem) })
    and are_separate(@groups, @unplaceable)
    and conflicts_are_marked(problem, @groups)
}

pub fn group_items(problem: Problem) -> Grouping {
  proved require problem.is_well_formed()

  claim every group in result.groups { group.is_group_of(problem) }
  claim are_separate(result.groups, result.unplaceable)
  claim conflicts_are_marked(problem, result.groups)
  claim every entry in result.unplaceable {
    problem.has_item(entry.item) and is_first_reason(problem, entry.item, entry.reason)
  }

  claim every entry in result.unplaceable { fits_nowhere(problem, entry.item) } by {
    reason_is_an_obstacle(problem, entry.item, entry.reason)
  }

  roots = find_roots(problem)
  contradictions = first_contradictions(problem, roots)

  var groups = List<Group>(), unplaceable = List<Unplaceable>()
  for root, items in members_by_root(roots) {
    invariant every group in groups { group.is_group_of(problem) and group.conflicts.is_empty() }
    invariant are_separate(groups, unplaceable)
    invariant every group in groups {
      every item in group.items { problem.has_item(item) and roots[item] < root }
    }

    invariant every entry in unplaceable {
      problem.has_item(entry.item) and roots[entry.item] < root
    }

    invariant every entry in unplaceable {
      problem.has_item(entry.item) and is_first_reason(problem, entry.item, entry.reason)
    }

    if items.is_empty() { continue }
    prove every item in items { problem.has_item(item) and roots[item] == root }
    prove every item in items { group_of(problem, item) == items } by {
      group_has_one_root(problem, roots, item)
    }

    obstacle = excess(problem, items) else contradictions.get(root)
    if obstacle is some(reason) {
      for item in items {
        invariant are_separate(groups, unplaceable)
        invariant every entry in unplaceable {
          problem.has_item(entry.item) and roots[entry.item] <= root
        }

        invariant every entry in unplaceable {
          problem.has_item(entry.item) and is_first_reason(problem, entry.item, entry.reason)
        }

        unplaceable.push(Unplaceable { item, reason: excess(problem, [item]) else reason })
      }
    } else {
      sizes = List.filled_by(
        problem.capacity.size,
        measure => items.sum(item => problem.items[item][measure]),
      )
      groups.push(Group { items, sizes })
    }
  }

  add_conflicts(edit groups, problem)
  Grouping { groups, unplaceable }
}

// Returns a root for each item, which is an item that stands for its whole group.
pub fn find_roots(problem: Problem) -> List<Size> {
  proved require problem.is_well_formed()
  claim are_roots(problem, result)

  var ties = graph.UnionFind.new()
  for at, (a, b) in problem.together {
    invariant every one in 0..problem.items.size {
      every other in 0..problem.items.size {
        (ties.smallest_in_set(one) == ties.smallest_in_set(other))
          == are_tied(problem.together[..at], one, other)
      }
    }

    _ = ties.union(a, b)
  }

  ties.labels(problem.items.size)
}

fn members_by_root(roots: [Size]) -> List<List<Int>> {
  claim every root, items in result { items == with_root(roots, root, roots.size) }

  var members = List.filled(roots.size, List<Int>())
  for item, root in roots {
    invariant every each, items in members { items == with_root(roots, each, item) }

    members[root].push(item)
  }

  members
}

// For the root of each group that has a pair marked apart, returns the first such pair.
fn first_contradictions(problem: Problem, roots: [Size]) -> Map<Int, Reason> {
  proved require problem.is_well_formed() and are_roots(problem, roots)

  claim every item, root in roots {
    if result.get(root) is some(reason) {
      reason is :group_marked_apart(a, b) and first_pair_in_group(problem, item) == (a, b)
    }
  }

  var contradictions = Map<Int, Reason>()
  for at, (a, b) in problem.apart {
    invariant every item, root in roots {
      match contradictions.get(root) {
        some(reason) => reason is :group_marked_apart(first, second)
          and first_pair_in_group(problem, item) == (first, second)
        none => every pair in problem.apart[..at] { roots[pair.0] != root or roots[pair.1] != root }
      }
    }

    if roots[a] == roots[b] {
      _ = contradictions.get_or_insert(roots[a], :group_marked_apart(a, b))
    }
  }

  contradictions
}

// Says which capacity these items are over, if they're too much for one bin.
fn excess(problem: Problem, items: [Int]) -> Reason? {
  proved require problem.is_well_formed() and every item in items { problem.has_item(item) }

  claim match result {
    none => has_room_for(problem, items)
    some(:too_large(measure)) => items.size == 1 and is_first_excess(problem, items, measure)
    some(:group_too_large(measure)) => items.size != 1 and is_first_excess(problem, items, measure)
    some(:group_marked_apart(_, _)) => false
  }

  for measure, limit in problem.capacity {
    invariant every earlier in 0..measure {
      total_size(problem, items, earlier) <= problem.capacity[earlier]
    }

    if items.sum(item => i128(problem.items[item][measure])) > limit {
      return if items.size == 1 { :too_large(measure) } else { :group_too_large(measure) }
    }
  }

  none
}

fn add_conflicts(edit groups: [Group], problem: Problem) {
  proved require every group in groups { group.conflicts.is_empty() }

  claim conflicts_are_marked(problem, groups)
  claim every number, group in groups {
    group.items == (old groups)[number].items and group.sizes == (old groups)[number].sizes
  }

  var number_of = List<Int?>.filled(problem.items.size, none)
  for number, group in groups {
    invariant every item, found in number_of {
      if found is some(at) { 0 <= at < groups.size and groups[at].items.has(item) }
    }

    for item in group.items { number_of[item] = number }
  }

  for (a, b) in problem.apart {
    if number_of[a] is some(first) and number_of[b] is some(second) {
      groups[first].conflicts.push(second)
      groups[second].conflicts.push(first)
    }
  }

  for edit group in groups {
    group.conflicts.sort()
    group.conflicts.dedup()
  }
}
