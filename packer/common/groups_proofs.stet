// Why the groups that are found are the ones that the pairs describe.

part of groups

// Two items have the same root exactly when they're tied.
pub spec fn are_roots(problem: Problem, roots: [Size]) -> Bool {
  roots.size == problem.items.size and every one, root in roots {
    every other in 0..roots.size {
      (root == roots[other]) == are_tied(problem.together, one, other)
    }
  }
}

// The items before `end` that have this root.
spec fn with_root(roots: [Size], root: Int, end: Int) -> List<Int> {
  range_list(0, end).filter(item => roots.get(item) == root)
}

proof fn group_has_one_root(problem: Problem, roots: [Size], item: Int) {
  require are_roots(problem, roots), problem.has_item(item)
  claim group_of(problem, item) == with_root(roots, roots[item], roots.size)
}
