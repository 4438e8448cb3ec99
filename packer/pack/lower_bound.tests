import ../common/groups { group_items }

fn bound(problem: Problem, clique: [Int]) -> Int {
  bound_with_clique(problem.capacity, group_items(problem).groups, clique)
}

test "the bound is the larger of the clique and the bound from the sizes" {
  problem = Problem { capacity: [10], items: [[6], [6], [1]], apart: [(0, 2), (1, 2)] }
  expect bound(problem, [0]) == 2
  expect bound(problem, [0, 1, 2]) == 3
}

test "a clique that would raise the bound is refused if two of its groups could share a bin" {
  problem = Problem { capacity: [10], items: [[6], [6], [1]], apart: [(0, 2)] }
  expect bound(problem, [0, 1, 2]) fails NotAClique {}
}
