// A slow, plain reading of the spec. It calls none of the package's code.

import fewest_bins { Packing, Problem, Reason }

// The item, and all the others that have to be in its bin.
fn companions(problem: Problem, item: Int) -> List<Int> {
  var found: List<Int> = [item]
  for _ in problem.together {
    for (a, b) in problem.together {
      if found.has(a) { found.push_unique(b) }
      if found.has(b) { found.push_unique(a) }
    }
  }

  found
}

fn total(problem: Problem, items: [Int], measure: Int) -> i128 {
  items.sum(item => i128(problem.items[item][measure]))
}

fn can_share_a_bin(problem: Problem, items: [Int]) -> Bool {
  for measure, limit in problem.capacity {
    if total(problem, items, measure) > limit { return false }
  }

  not problem.apart.any(((a, b)) => items.has(a) and items.has(b))
}

fn is_placeable(problem: Problem, item: Int) -> Bool {
  can_share_a_bin(problem, companions(problem, item))
}

// Every reason why the item fits nowhere, in the order that NOTES.md gives them.
fn all_reasons(problem: Problem, item: Int) -> List<Reason> {
  group = companions(problem, item)
  var reasons = List<Reason>()
  for measure, limit in problem.capacity {
    if problem.items[item][measure] > limit { reasons.push(:too_large(measure)) }
  }

  for measure, limit in problem.capacity {
    if total(problem, group, measure) > limit { reasons.push(:group_too_large(measure)) }
  }

  for (a, b) in problem.apart {
    if group.has(a) and group.has(b) { reasons.push(:group_marked_apart(a, b)) }
  }

  reasons
}

// Checks rules 1 to 4 of NOTES.md, and that each reason is the first that's true.
pub fn expect_valid(problem: Problem, packing: Packing) {
  listed = packing.bins.flat_map(bin => bin.items) + packing.unplaceable.map(entry => entry.item)
  expect listed.sorted() == List.filled_by(problem.items.size, item => item)

  for bin in packing.bins {
    expect not bin.items.is_empty() and bin.items.is_sorted()
    expect can_share_a_bin(problem, bin.items)
    expect problem.together.all(((a, b)) => bin.items.has(a) == bin.items.has(b))
    for measure, limit in problem.capacity {
      expect total(problem, bin.items, measure) + bin.spare[measure] == limit
    }
  }

  expect packing.unplaceable.is_sorted_by(entry => entry.item)
  for entry in packing.unplaceable {
    expect not is_placeable(problem, entry.item)
    expect entry.reason == all_reasons(problem, entry.item).first()
  }
}

// Returns the fewest bins that hold the placeable items, by trying every way to divide them.
pub fn fewest_possible(problem: Problem) -> Int {
  var groups = List<List<Int>>()
  for item in 0..problem.items.size {
    if is_placeable(problem, item) { groups.push_unique(companions(problem, item).sorted()) }
  }

  var bins = List<List<Int>>()
  while not can_add(problem, groups, bins) { bins.push([]) }
  bins.size
}

fn can_add(problem: Problem, groups: [List<Int>], bins: [List<Int>]) -> Bool {
  group = groups.first() else return true
  for at, bin in bins {
    if can_share_a_bin(problem, bin + group) {
      var next = copy bins
      next[at].extend(group)
      if can_add(problem, groups[1..], next) { return true }
    }

    if bin.is_empty() { break }  // The bins after this one are empty too.
  }

  false
}
