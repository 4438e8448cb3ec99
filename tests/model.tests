// A slow, plain reading of the spec. It calls none of the package's code.

import fewest_bins { Packing, Problem, Reason }

// The item, and all the others that have to be in its bin.
pub fn companions(problem: Problem, item: Int) -> List<Int> {
  var found: List<Int> = [item]
  for _ in problem.together {
    for (a, b) in problem.together {
      if found.has(a) { found.push_unique(b) }
      if found.has(b) { found.push_unique(a) }
    }
  }

  found
}

fn total(problem: Problem, items: [Int], measure: Int) -> i128 {
  items.sum(item => i128(problem.items[item][measure]))
}

pub fn can_share_a_bin(problem: Problem, items: [Int]) -> Bool {
  for measure, limit in problem.capacity {
    if total(problem, items, measure) > limit { return false }
  }

  not problem.apart.any(((a, b)) => items.has(a) and items.has(b))
}

pub fn is_placeable(problem: Problem, item: Int) -> Bool {
  can_share_a_bin(problem, companions(problem, item))
}

// Every reason why the item fits nowhere, in the order that NOTES.md gives them.
fn all_reasons(problem: Problem, item: Int) -> List<Reason> {
  group = companions(problem, item)
  var reasons = List<Reason>()
  for measure, limit in problem.capacity {
    if problem.items[item][measure] > limit { reasons.push(:too_large(measure)) }
  }

  for measure, limit in problem.capacity {
    if total(problem, group, measure) > limit { reasons.push(:group_too_large(measure)) }
  }

  for (a, b) in problem.apart {
    if group.has(a) and group.has(b) { reasons.push(:group_marked_apart(a, b)) }
  }

  reasons
}

// Checks rules 1 to 4 of NOTES.md, and that each reason is the first that's true.
pub fn expect_valid(problem: Problem, packing: Packing) {
  listed = packing.bins.flat_map(bin => bin.items) + packing.unplaceable.map(entry => entry.item)
  expect listed.sorted() == List.filled_by(problem.items.size, item => item)

  for bin in packing.bins {
    expect not bin.items.is_empty() and bin.items.is_sorted()
    expect can_share_a_bin(problem, bin.items)
    expect problem.together.all(((a, b)) => bin.items.has(a) == bin.items.has(b))
    for measure, limit in problem.capacity {
      expect total(problem, bin.items, measure) + bin.spare[measure] == limit
    }
  }

  expect packing.unplaceable.is_sorted_by(entry => entry.item)
  for entry in packing.unplaceable {
    expect not is_placeable(problem, entry.item)
    expect entry.reason == all_reasons(problem, entry.item).first()
  }
}

pub fn placeable_groups(problem: Problem) -> List<List<Int>> {
  var groups = List<List<Int>>()
  for item in 0..problem.items.size {
    if is_placeable(problem, item) { groups.push_unique(companions(problem, item).sorted()) }
  }

  groups
}

// Returns the fewest bins that hold the placeable items, by trying every way to divide them.
pub fn fewest_possible(problem: Problem) -> Int {
  groups = placeable_groups(problem)
  var bins = List<List<Int>>()
  while not can_add(problem, groups, bins) { bins.push([]) }
  bins.size
}

fn can_add(problem: Problem, groups: [List<Int>], bins: [List<Int>]) -> Bool {
  group = groups.first() else return true
  for at, bin in bins {
    if can_share_a_bin(problem, bin + group) {
      var next = copy bins
      next[at].extend(group)
      if can_add(problem, groups[1..], next) { return true }
    }

    if bin.is_empty() { break }  // The bins after this one are empty too.
  }

  false
}

// Returns the same number, but is quick enough for about 20 items. It lists every bin that's
// allowed, and works out the fewest bins just once for each set of groups that may be left over.
// A set has one bit for each group.
pub fn fewest_by_sets(problem: Problem) -> Int {
  groups = placeable_groups(problem)

  // The allowed bins are listed under their last group.
  var allowed: List<(Int, List<Int>)> = [(0, [])], bins_ending = List<List<Int>>()
  for number, group in groups {
    larger = allowed
      .map(((set, items)) => (set | (1 << number), items + group))
      .filter(((_, items)) => can_share_a_bin(problem, items))
    bins_ending.push(larger.map(((set, _)) => set))
    allowed.extend(larger)
  }

  var known = Map.of_pairs([(0, 0)])
  fewest_for((1 << groups.size) - 1, bins_ending, edit known)
}

fn fewest_for(left: Int, bins_ending: [List<Int>], edit known: Map<Int, Int>) -> Int {
  if known.get(left) is some(fewest) { return fewest }

  var last = bins_ending.size - 1, fewest = Int.max_value()
  while left >> last == 0 { last -= 1 }
  for bin in bins_ending[last] {
    if bin & left == bin {
      fewest = min(fewest, 1 + fewest_for(left ^ bin, bins_ending, edit known))
    }
  }

  known[left] = fewest
  fewest
}
