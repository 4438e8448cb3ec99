// The rules that every repacking keeps, mostly on drawn problems against the slow model.

import fewest_bins { MoveLimit, Present, PresentError, Problem, pack, repack }
import ./helpers/samples { in_bins, random_present, random_problem, tens }
import ./repack_model { every_outcome, expect_rules, is_pin_at_fault }

const limits: List<MoveLimit?> = [none, 0, 1, 3, 8]

fn named_item(error: PresentError) -> Int {
  match error {
    :unplaceable_item_pinned(item)
      | :group_pinned_in_two_bins(item)
      | :pins_over_capacity(item)
      | :pins_marked_apart(item)
      | :pinned_in_retired_bin(item) => item
    else => panic("the present bins and pins are well-formed")
  }
}

test "every repacking keeps the rules, and only pins that can't be kept are refused" (seed: u32) {
  set_time_limit(120s)
  problem = random_problem(seed, 24)
  present = random_present(problem, seed, retires: each(false, true))
  for max_moves in limits {
    repacking = repack(problem, present, max_moves, max_steps: 5000) catch PresentError(error) {
      expect is_pin_at_fault(problem, present, named_item(error))
      return
    }

    expect_rules(problem, present, max_moves, repacking)
    expect repacking.lower_bound >= pack(problem, max_steps: 0).lower_bound
    pinned = present.placed.filter(((item, _)) => present.pinned.has(item))
    expect repacking.lower_bound >= Set.of(pinned.map(((_, bin)) => bin)).size
  }
}

test "no packing that keeps the pins beats the bound, or an answer that's minimal" (seed: u32) {
  set_time_limit(120s)
  problem = random_problem(seed, 6)
  present = random_present(problem, seed, retires: each(false, true))
  fewest = every_outcome(problem, present).map(((bins, _)) => bins).min() else {
    expect repack(problem, present) fails PresentError(_)
    return
  }

  expect repack(problem, present).is_minimal()
  for max_moves in limits {
    for max_steps in [0, 100, 100_000] {
      repacking = repack(problem, present, max_moves, max_steps)
      expect_rules(problem, present, max_moves, repacking)
      expect repacking.lower_bound <= fewest
      if repacking.is_minimal() { expect repacking.bins.size == fewest }
      if repacking.verdict == :held_by_limit {
        expect repacking.bins.size > fewest and max_moves is not none
      }
    }
  }
}

// The fewest moves over the limit come first, then the fewest bins, and then the fewest moves.
fn expect_the_best(seed: Int) {
  problem = random_problem(seed, 7)
  present = random_present(problem, seed, retires: each(false, true))
  outcomes = every_outcome(problem, present)
  for max_moves in limits {
    limit = max_moves else Int.max_value()
    best = outcomes.min_by(((bins, moves)) => (max(moves, limit), bins, moves)) else return
    repacking = repack(problem, present, max_moves)
    expect_rules(problem, present, max_moves, repacking)
    expect (repacking.bins.size, repacking.moves.size) == best
  }
}

test "a small problem gets the best answer that there is" (seed: u32) {
  set_time_limit(120s)
  expect_the_best(seed)
}

test "with no present bins, the bins, bound and verdict are plain packing's" (
  seed: u32,
  max_steps: u16,
) {
  problem = random_problem(seed, 40)
  packing = pack(problem, max_steps)
  repacking = repack(problem, Present { placed: [] }, max_moves: 0, max_steps: max_steps)
  expect_rules(problem, Present { placed: [] }, 0, repacking)
  expect (repacking.bins.size, repacking.lower_bound) == (packing.bins.size, packing.lower_bound)
  expect repacking.verdict.name == packing.verdict.name
}

test "retiring bins packs as well as giving their items as new, and lists those moves too" (
  seed: u32,
  max_moves: u8,
) {
  set_time_limit(120s)
  problem = random_problem(seed, 40)
  present = Present { ..random_present(problem, seed, retires: true), pinned: [] }
  as_new = Present { placed: present.placed.filter(((_, bin)) => not present.retired.has(bin)) }
  limit = Int(max_moves % 20)
  expected = repack(problem, as_new, limit, max_steps: 20_000)
  leaving = present.placed.count(((item, bin)) => {
    present.retired.has(bin) and not expected.unplaceable.any(entry => entry.item == item)
  })

  repacking = repack(problem, present, limit + leaving, max_steps: 20_000)
  expect (repacking.bins.size, repacking.verdict) == (expected.bins.size, expected.verdict)
  expect repacking.moves.size == expected.moves.size + leaving
}

test "a mistake in the problem is refused before one in the present bins" {
  expect repack(tens([-1]), in_bins([-1])) fails :negative_size(0)
  expect repack(tens([1]), in_bins([-1])) fails :negative_bin(0)
}

test "added bins take the lowest free numbers, and are listed in order" {
  repacking = repack(tens([9, 9, 9, 9, 9]), in_bins([Int.max_value(), 1]))
  expect repacking.bins.map(bin => bin.number) == [0, 1, 2, 3, Int.max_value()]
}

test "the same call gives the same answer, and it keeps the rules whatever the steps" (
  seed: u32,
  max_moves: u8,
  steps: u16,
) {
  set_time_limit(120s)
  problem = random_problem(seed, 60)
  present = Present { ..random_present(problem, seed, retires: each(false, true)), pinned: [] }
  (limit, max_steps) = (max_moves % 30, 4 * Int(steps))
  repacking = repack(problem, present, limit, max_steps)
  expect_rules(problem, present, limit, repacking)
  expect repack(problem, present, limit, max_steps) == repacking
}

test "an answer that's minimal is left as it is by repacking it again" (seed: u32) {
  set_time_limit(120s)
  problem = random_problem(seed, 20)
  present = random_present(problem, seed, retires: each(false, true))
  first = repack(problem, present, max_steps: 50_000) catch PresentError(_) { return }
  if not first.is_minimal() { return }

  placed = first.bins.flat_map(bin => bin.items.map(item => (item, bin.number)))
  second = repack(problem, Present { ..present, placed }, max_steps: 50_000)
  expect second.bins == first.bins and second.moves.is_empty()
}

test "sizes that add up to more than an Int holds are repacked, even with no end of steps" (
  seed: u32,
) {
  set_time_limit(120s)
  small = random_problem(seed, 7)
  if small.items.any(sizes => sizes.any(size => size > 1000)) { return }

  factor = Int.max_value() / 1000
  huge = Problem {
    ..small,
    capacity: small.capacity.map(limit => limit * factor),
    items: small.items.map(sizes => sizes.map(size => size * factor)),
  }

  present = random_present(small, seed, retires: each(false, true))
  for max_moves in limits {
    expected = repack(small, present, max_moves) catch PresentError(_) { return }
    repacking = repack(huge, present, max_moves, max_steps: Int.max_value())
    expect_rules(huge, present, max_moves, repacking)
    expect (repacking.bins.size, repacking.moves.size) == (expected.bins.size, expected.moves.size)
  }
}

test "no items need no bins, and neither do items that fit nowhere" {
  expect repack(tens([]), Present { placed: [] }).bins.is_empty()
  repacking = repack(tens([11]), in_bins([4]), max_moves: 0)
  expect repacking.bins.is_empty() and repacking.moves.is_empty() and repacking.is_minimal()
}
