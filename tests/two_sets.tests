// Repairs of bins that are broken only because two sets of their items are apart, each from each.

import fewest_bins { Move, MoveLimit, Present, Problem, Repacking, repack }

// Each bin has seven items of size 1, and then some of size 2 that are apart from those seven.
fn rivals(bins: Int, larger_set: Int, capacity: Int) -> (Problem, Present) {
  var problem = Problem { capacity: [capacity], items: [] }, present = Present { placed: [] }
  for bin in 0..bins {
    first = problem.items.size
    problem.items.grow_by(7, [1])
    problem.items.grow_by(larger_set, [2])
    for item in first..problem.items.size { present.placed.push((item, bin)) }
    for small in first..first + 7 {
      for large in first + 7..problem.items.size { problem.apart.push((small, large)) }
    }
  }

  (problem, present)
}

fn moved_sizes(problem: Problem, repacking: Repacking) -> List<Int> {
  repacking.moves.map(move => problem.items[move.item][0])
}

const limits: List<MoveLimit?> = [0, 7, none]

test "seven items leave, and not the many that they're apart from" {
  set_time_limit(120s)
  (larger_set, capacity) = each((30, 100), (1000, 10_000))
  (problem, present) = rivals(1, larger_set, capacity)
  repacking = repack(problem, present, each(limits))
  expect repacking.moves == List.filled_by(7, item => Move { item, from: 0, to: 1 })
  expect repacking.is_minimal()
}

test "the many leave if one of the seven is pinned" {
  (problem, present) = rivals(1, 30, 100)
  repacking = repack(problem, Present { ..present, pinned: [0] }, each(limits))
  expect moved_sizes(problem, repacking) == List.filled(30, 2)
}

test "fifty such bins are repaired within a limit of seven moves each" {
  set_time_limit(120s)
  (problem, present) = rivals(50, 30, 100)
  repacking = repack(problem, present, max_moves: 350)
  expect moved_sizes(problem, repacking) == List.filled(350, 1) and repacking.bins.size == 50
}
