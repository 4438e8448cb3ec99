// Repacks 100,000 items from many kinds of start. `repack` panics if it breaks a pin or the limit,
// or uses a retired bin.

import fewest_bins { MoveLimit, Present, Problem, Repacking, pack, repack }
import random
import tasks { Limits }
import ../tests/helpers/answers { numbers, summary }
import ../tests/helpers/check { check }
import ../tests/helpers/problems { half_full, mixed_jobs, ring_of, rivals, small_jobs }

const item_count = 100_000

// Scripts get a development build, in which the slowest takes about a tenth of the time limit.
const steps = 10_000_000
const time_limit = Limits { cpu: :total(30s) }

fn run(name: Str, problem: Problem, present: Present, max_moves: MoveLimit? = none) -> Repacking {
  start = Clock.monotonic()
  result = tasks.isolated(limits: time_limit, () => repack(problem, present, max_moves, steps))
  (bins, moves, bound, _) = summary(result)
  time = Clock.monotonic() - start
  Console.print("{name}: {bins} bins, bound {bound}, {moves} moves, {time.ms()} ms")
  result
}

// Puts each run of this many items in a bin.
fn in_runs(length: Int, pinned: [Int] = [], retired: [Int] = []) -> Present {
  Present { placed: List.filled_by(item_count, item => (item, item / length)), pinned, retired }
}

fn every_nth(step: Int) -> List<Int> { List.filled_by(item_count / step, at => at * step) }

// These are the half-full bins of tests/limit.tests and tests/pins.tests, with a hundred times the
// bins, pins and limit.
fn half_full_bins() {
  (problem, present) = half_full(item_count / 5)
  held = run("half full, held", problem, present, 5000)
  check(summary(held) == (19_000, 5000, 10_000, false), "the limit is spent on whole bins")

  free = run("half full", problem, present)
  check(summary(free) == (10_000, 50_000, 10_000, true), "half of the bins stay as they are")

  pins = List.filled_by(12_000, bin => 5 * (bin * 7 % 20_000) + bin % 5)
  pinned = run("half full, pinned", problem, Present { ..present, pinned: pins })
  check(summary(pinned) == (12_000, 40_000, 12_000, true), "only the bins with pins stay")
}

// These are the half-full bins of tests/retire.tests, a hundred times as large.
fn retired_bins() {
  var (problem, present) = half_full(item_count / 5)
  present.retired = List.filled_by(2000, bin => bin)
  emptied = run("retired, no moves allowed", problem, present, 0)
  check(summary(emptied) == (18_000, 10_000, 10_000, false), "only the retired bins are emptied")

  held = run("retired, held", problem, present, 15_000)
  check(summary(held) == (17_000, 15_000, 10_000, false), "the rest of the limit closes bins")

  free = run("retired", problem, present)
  check(summary(free) == (10_000, 50_000, 10_000, true), "retiring adds no moves to a merge")

  present.retired = List.filled_by(20_000, bin => bin)
  all = run("all retired", problem, present, 0)
  check(summary(all) == (10_000, 100_000, 10_000, true), "every item moves")
  check(
    numbers(all) == List.filled_by(10_000, at => 20_000 + at),
    "added bins follow the retired ones",
  )
}

fn mixed_starts() {
  var rng = random.new(1)
  problem = mixed_jobs(item_count, edit rng)
  plain = pack(problem, max_steps: 0).bins.size
  check(run("all in one bin", problem, in_runs(item_count)).bins.size <= plain, "one bin is spread")
  check(run("a bin each", problem, in_runs(1)).bins.size <= plain, "lone items are gathered")
  check(
    run("a bin each, held", problem, in_runs(1), 2000).bins.size == 98_000,
    "each move saves a bin",
  )
  _ = run("every bin broken, held", problem, in_runs(5), 0)
  _ = run("every bin broken, pinned", problem, in_runs(5, every_nth(10)))
  _ = run("broken or retired, held", problem, in_runs(5, retired: every_nth(2)), 0)
  _ = run("a bin each, half retired", problem, in_runs(1, retired: every_nth(2)))

  singles = Problem { ..problem, together: [] }
  check(run("all pinned", singles, in_runs(1, every_nth(1))).is_minimal(), "pins are a bound")
}

fn crowded_bins() {
  // One group is split among all of the bins, and is marked apart from what else they have.
  split = Problem {
    capacity: [item_count],
    items: List<List<Int>>.filled(item_count, [1]),
    together: List.filled_by(item_count / 2 - 1, at => (2 * at, 2 * at + 2)),
    apart: List.filled_by(item_count / 2, at => (2 * at, 2 * at + 1)),
  }

  check(run("one split group", split, in_runs(2)).bins.size == 2, "a split group is gathered")
  check(
    run("one split group, held", split, in_runs(2), 0).moves.size == 50_000,
    "it's just repaired",
  )

  // Two bins could take all of these, but a ring of five pairs needs three.
  ring = Problem {
    capacity: [item_count * item_count / 4],
    items: List.filled_by(item_count, item => List.filled(1, item)),
    apart: ring_of(5),
  }

  check(run("crowded", ring, in_runs(item_count / 4)).bins.size == 3, "crowded bins are merged")
}

// Each of 1,000 bins has seven small items, which are apart from its other 30.
fn rival_sets() {
  (problem, present) = rivals(bins: 1000, larger_set: 30, capacity: 100)
  held = run("rival sets, held", problem, present, 7000)
  check((held.bins.size, held.moves.size) == (1000, 7000), "only the smaller sets move")
}

// This is the first test of tests/stuck_bins.tests, with 99,000 full bins. It needs the default
// steps.
fn stuck_bins() {
  var (problem, present) = small_jobs(100)
  for item in problem.items.size..item_count { present.placed.push((item, item)) }
  problem.items.grow_to(item_count, [80, 80])
  result = tasks.isolated(limits: time_limit, () => repack(problem, present, 400))
  check(result.bins.size <= 99_070, "full bins don't cost the saving in the others")
}

fn main() {
  half_full_bins()
  retired_bins()
  mixed_starts()
  crowded_bins()
  rival_sets()
  stuck_bins()
}
