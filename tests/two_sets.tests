// Repairs of bins that are broken only because two sets of their items are apart, each from each.

import fewest_bins { Move, MoveLimit, Present, Problem, Repacking, repack }
import random
import ./helpers/problems { rivals }

fn moved_sizes(problem: Problem, repacking: Repacking) -> List<Int> {
  repacking.moves.map(move => problem.items[move.item][0])
}

const limits: List<MoveLimit?> = [0, 7, none]

test "seven items leave, and not the many that they're apart from" {
  set_time_limit(120s)
  (larger_set, capacity) = each((30, 100), (1000, 10_000))
  (problem, present) = rivals(1, larger_set, capacity)
  repacking = repack(problem, present, each(limits))
  expect repacking.moves == List.filled_by(7, item => Move { item, from: 0, to: 1 })
  expect repacking.is_minimal()
}

test "the many leave if one of the seven is pinned" {
  (problem, present) = rivals(1, 30, 100)
  repacking = repack(problem, Present { ..present, pinned: [0] }, each(limits))
  expect moved_sizes(problem, repacking) == List.filled(30, 2)
}

test "fifty such bins are repaired within a limit of seven moves each" {
  set_time_limit(120s)
  (problem, present) = rivals(50, 30, 100)
  repacking = repack(problem, present, max_moves: 350)
  expect moved_sizes(problem, repacking) == List.filled(350, 1) and repacking.bins.size == 50
}

// `smaller_sets` has the size of each bin's smaller set, or none if it may be broken in other ways.
data Drawn { problem: Problem, present: Present, smaller_sets: List<Int?> = [] }

// Adds a bin that has two sets of items, and some others that may be pinned or tied. If a set is
// empty, the bin isn't broken.
fn Drawn.add_bin(edit self, edit rng: random.Rng, has_other_faults: Bool) {
  (bin, first) = (@smaller_sets.size, @problem.items.size)
  most = [3, 8, 20][rng.below(3)]
  var sets = [0, 1, 2].map(_ => List<Int>())
  for item in first..first + 1 + rng.below(3 * most) {
    set = rng.below(3)
    sets[set].push(item)
    @problem.items.push(List.filled_by(2, _ => rng.below(3) + 5 * ((set + bin) % 3)))
    @present.placed.push((item, bin))
    if set == 2 and rng.chance(0.1) { @present.pinned.push(item) }
    if set == 2 and rng.chance(0.2) { @problem.together.push((sets[2][0], item)) }
  }

  opposed = sets[0] + sets[1]
  for one in sets[0] {
    for other in sets[1] { @problem.apart.push((one, other)) }
  }

  for one in opposed {
    if first > 0 and rng.chance(0.3) { @problem.apart.push((one, rng.below(first))) }
    if has_other_faults and rng.choice(opposed) is some(other) and other != one {
      @problem.apart.push((one, other))
    }
  }

  @smaller_sets.push(if has_other_faults { none } else { min(sets[0].size, sets[1].size) })
}

fn draw_bins(seed: Int, chance_of_other_faults: F64) -> Drawn {
  var rng = random.new(seed)
  var drawn = Drawn {
    problem: Problem { capacity: [720, 720], items: [] },
    present: Present { placed: [] },
  }

  for _ in 0..1 + rng.below(6) { drawn.add_bin(edit rng, rng.chance(chance_of_other_faults)) }
  for _ in 0..rng.below(4) {
    drawn.problem.items.push(List.filled_by(2, _ => rng.below(721)))
  }

  drawn
}

test "a limit that covers the smaller sets is kept, whatever the steps" (seed: u32, extra: u8) {
  set_time_limit(120s)
  Drawn { problem, present, smaller_sets } = draw_bins(seed, 0.0)
  limit = smaller_sets.filter_map(size => size).sum() + extra % 3
  expect repack(problem, present, limit, max_steps: each(0, 20_000)).moves.size <= limit
}

test "a repair takes no more moves than the smaller set, however other bins are broken" (
  seed: u32,
) {
  set_time_limit(120s)
  Drawn { problem, present, smaller_sets } = draw_bins(seed, 0.4)
  moves = repack(problem, present, max_moves: 0, max_steps: each(0, 20_000)).moves
  for bin, found in smaller_sets {
    if found is some(size) { expect moves.count(move => move.from == bin) <= size }
  }
}
