// Merges the items that have to stay together, and sets aside those that fit nowhere. What's left
// is a simpler problem, in which every group fits in an empty bin.

import graph
import ./packing { Reason, Unplaceable }
import ./problem { Problem }

// Items that go into a bin as one. An item that's in no `together` pair is a group by itself.
pub data Group {
  items: List<Int>,
  sizes: List<Int>,
  // The other groups that it can't share a bin with, in ascending order and without repeats.
  conflicts: List<Int> = [],
}

pub data Grouping { groups: List<Group>, unplaceable: List<Unplaceable> }

pub fn group_items(problem: Problem) -> Grouping {
  var ties = graph.UnionFind.new()
  for (a, b) in problem.together { _ = ties.union(a, b) }
  roots = ties.labels(problem.items.size)

  var members = List.filled(roots.size, List<Int>())
  for item, root in roots { members[root].push(item) }

  var contradictions = Map<Int, Reason>()
  for (a, b) in problem.apart {
    if roots[a] == roots[b] {
      _ = contradictions.get_or_insert(roots[a], :group_marked_apart(a, b))
    }
  }

  var groups = List<Group>(), unplaceable = List<Unplaceable>()
  for root, items in members {
    if items.is_empty() { continue }
    obstacle = excess(problem, items) else contradictions.get(root)
    if obstacle is some(reason) {
      for item in items {
        unplaceable.push(Unplaceable { item, reason: excess(problem, [item]) else reason })
      }
    } else {
      sizes = List.filled_by(
        problem.capacity.size,
        measure => items.sum(item => problem.items[item][measure]),
      )
      groups.push(Group { items, sizes })
    }
  }

  add_conflicts(edit groups, problem)
  Grouping { groups, unplaceable }
}

// Says which capacity these items are over, if they're too much for one bin.
fn excess(problem: Problem, items: [Int]) -> Reason? {
  for measure, limit in problem.capacity {
    if items.sum(item => i128(problem.items[item][measure])) > limit {
      return if items.size == 1 { :too_large(measure) } else { :group_too_large(measure) }
    }
  }

  none
}

fn add_conflicts(edit groups: [Group], problem: Problem) {
  var group_of = List<Int?>.filled(problem.items.size, none)
  for number, group in groups {
    for item in group.items { group_of[item] = number }
  }

  for (a, b) in problem.apart {
    if group_of[a] is some(first) and group_of[b] is some(second) {
      groups[first].conflicts.push(second)
      groups[second].conflicts.push(first)
    }
  }

  for edit group in groups {
    group.conflicts.sort()
    group.conflicts.dedup()
  }
}
