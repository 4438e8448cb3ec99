import random
import ../common/catalog { Catalog }
import ../common/groups { group_items }
import ../common/problem { Problem }
import ../pack/clique_bound { find_clique }

fn plain_is_clique(capacity: [Int], groups: [Group], members: [Int]) -> Bool {
  for at, member in members {
    for other in members[..at] {
      var can_share = not groups[member].conflicts.has(other)
      for measure, limit in capacity {
        if groups[member].sizes[measure] + groups[other].sizes[measure] > limit {
          can_share = false
        }
      }

      if can_share or member == other { return false }
    }
  }

  true
}

// Its items are large, so its cliques have enough members to be halved several times.
fn crowded_problem(seed: Int) -> Problem {
  var rng = random.new(seed)
  capacity = List.filled(1 + rng.below(5), [4, 10, 100][rng.below(3)])
  items = List.filled_by(120, _ => capacity.map(limit => limit / 5 + rng.below(limit * 3 / 4)))
  apart = List.filled_by([0, 200, 4000][rng.below(3)], _ => (rng.below(60), 60 + rng.below(60)))
  Problem { capacity, items, apart }
}

test "a group that's listed twice, or doesn't exist, is no member" {
  groups = group_items(Problem { capacity: [10], items: [[6], [7]] }).groups
  expect is_clique([10], groups, []) and is_clique([10], groups, [1, 0])
  expect not is_clique([10], groups, [0, 1, 0])
  expect not is_clique([10], groups, [2]) and not is_clique([10], groups, [-1])
}

test "groups that fill a bin exactly only clash if they're marked apart" {
  problem = Problem { capacity: [10], items: [[6], [4], [4]], apart: [(2, 0)] }
  groups = group_items(problem).groups
  expect not is_clique([10], groups, [0, 1])
  expect is_clique([10], groups, [0, 2])
}

test "it accepts the clique that's found, and judges one more member as a plain check does" (
  seed: u32,
) {
  problem = crowded_problem(seed)
  groups = group_items(problem).groups
  clique = find_clique(Catalog(problem.capacity, groups))
  expect plain_is_clique(problem.capacity, groups, clique)
  expect is_clique(problem.capacity, groups, clique)

  for newcomer in 0..groups.size by 12 {
    members = clique + [newcomer]
    expect is_clique(problem.capacity, groups, members)
      == plain_is_clique(problem.capacity, groups, members)
  }
}
