import ../common/present { PresentError }
import ../common/problem { Problem }
import /tests/helpers/samples { in_bins, random_present, random_problem, site_of, tens }
import ./repair { repair }

// Returns the moves that it takes to repair one bin with all of these items, first with no steps.
fn moves(problem: Problem) -> (Int, Int) {
  site = site_of(problem, in_bins(List.filled(problem.items.size, 0)))
  (repair(site).layout.moves, repair(site, 1_000_000).layout.moves)
}

test "one small item leaves, and not all that it's marked apart from" {
  count = each(3, 40)
  items = List.filled_by(count + 1, item => List.filled(1, min(item, 1)))
  apart = List.filled_by(count, item => (0, item + 1))
  expect moves(Problem { capacity: [100], items, apart }) == (1, 1)
}

test "groups that have more rivals stay, if that takes fewer moves" {
  // Item 0 has no rivals, but would leave no room for the others.
  expect moves(Problem { ..tens([10, 1, 1, 1, 1]), apart: [(1, 2)] }) == (2, 2)
}

test "the item that's large in the measure that ran out leaves, though it's the lightest" {
  items = List<List<Int>>.filled(3, [3, 3, 2]) + [[0, 0, 7]]
  expect moves(Problem { capacity: [10, 10, 10], items }) == (2, 1)
}

test "a group of many items stays, though it's the heaviest" {
  problem = Problem { ..tens([3, 3, 3, 2]), together: [(0, 1), (1, 2)] }
  expect moves(problem) == (3, 1)
}

test "of two that take as many moves, the lighter leaves" {
  site = site_of(tens([7, 4]), in_bins([0, 0]))
  expect repair(site, 1000).layout.bin_of == [0, 1]
}

test "steps never make a repair take more moves" (seed: u32, max_steps: u16) {
  problem = random_problem(seed, 40)
  site = site_of(problem, random_present(problem, seed)) catch PresentError(_) { return }
  repaired = repair(site, max_steps)
  expect repaired.layout.moves <= repair(site).layout.moves
  expect repaired.steps <= Int(max_steps) + 20_000
}
