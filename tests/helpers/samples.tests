// Small and drawn problems that the tests share, and shortcuts to the package's inner forms.

import random
import /packer/common/catalog { Catalog }
import /packer/common/groups { group_items }
import /packer/common/open_bin { fits }
import /packer/common/present { Present }
import /packer/common/problem { Problem }
import /packer/pack/search { Outcome, Search }
import /packer/repack/plain_problem { PlainProblem, plain_problem_and_bound }
import /packer/repack/site { Site }

pub fn catalog_of(problem: Problem) -> Catalog {
  Catalog(problem.capacity, group_items(problem).groups)
}

pub fn site_of(problem: Problem, present: Present) -> Site {
  Site(problem, group_items(problem).groups, present, present.bins_by_item(problem.items.size))
}

pub fn plain_of(problem: Problem, present: Present) -> (PlainProblem, Int) {
  starts = present.bins_by_item(problem.items.size)
  plain_problem_and_bound(problem, group_items(problem), present, starts)
}

// Runs the search alone, in turns of `turn_steps`, until it has an answer or has spent `max_steps`.
pub fn outcome(
  problem: Problem,
  bin_limit: Int,
  batch_steps: Int,
  turn_steps: Int = Int.max_value(),
  max_steps: Int = Int.max_value(),
) -> Outcome {
  catalog = catalog_of(problem)
  var search = Search(catalog, bin_limit, batch_steps)
  loop {
    result = search.run(catalog, min(turn_steps, max_steps))
    if result is not :paused or search.steps() >= max_steps { return result }
  }
}

// A problem in one measure, with a capacity of 10.
pub fn tens(sizes: [Int]) -> Problem {
  Problem { capacity: [10], items: sizes.map(size => List.filled(1, size)) }
}

// Has the first items in these bins. Any later ones are new.
pub fn in_bins(bins: [Int], pinned: [Int] = [], retired: [Int] = []) -> Present {
  Present { placed: List.filled_by(bins.size, item => (item, bins[item])), pinned, retired }
}

// Makes a well-formed problem. It may have repeated sizes, zeros, items that are too large, and
// pairs that contradict each other.
pub fn random_problem(seed: Int, max_items: Int) -> Problem {
  var rng = random.new(seed)
  capacity =
    List.filled_by(1 + rng.below(3), _ => [0, 1, 6, 10, 12, 20, 31, 100, 100, 1000][rng.below(10)])

  // Packing is hardest when about three items fill a bin.
  (low, high) = [(0, 110), (0, 60), (10, 50), (20, 50), (20, 70), (0, 30)][rng.below(6)]
  var items = List<List<Int>>()
  for _ in 0..max(rng.below(max_items + 1), rng.below(max_items + 1)) {
    if rng.chance(0.2) and rng.choice(items) is some(earlier) {
      items.push(earlier)
    } else {
      items.push(
        capacity.map(limit => (limit * (10 * low + rng.below(10 * (high - low))) + 500) / 1000)
      )
    }
  }

  together = random_pairs(edit rng, items.size, [0, 0, 1, 3][rng.below(4)])
  apart = random_pairs(edit rng, items.size, items.size * [0, 0, 1, 2, 4][rng.below(5)] / 2)
  Problem { capacity, items, together, apart: apart.filter(pair => pair.0 != pair.1) }
}

// Puts most of the items in a few bins, which are mostly sound or else chosen blindly. It's
// well-formed, but may have pins that can't be kept. `retires` adds retired bins to the same draw.
pub fn random_present(problem: Problem, seed: Int, retires: Bool = false) -> Present {
  var rng = random.new(seed + 1)
  (new, blind) = ([0.0, 0.0, 0.2, 0.6][rng.below(4)], [0.0, 0.0, 0.2, 1.0][rng.below(4)])
  pinned = [0.0, 0.0, 0.1, 0.4][rng.below(4)]
  numbers = List.filled_by(1 + rng.below(problem.items.size + 1), at => 2 * at + rng.below(2))

  var present = Present { placed: [] }, spare = List.filled(numbers.size, problem.capacity)
  for item, sizes in problem.items {
    roomy = List.filled_by(spare.size, bin => bin).filter(bin => fits(sizes, spare[bin]))
    if rng.chance(new) { continue }

    var bin = rng.below(numbers.size)
    if not rng.chance(blind) and rng.choice(roomy) is some(other) { bin = other }
    for measure, size in sizes { spare[bin][measure] -= min(size, spare[bin][measure]) }
    present.placed.push((item, numbers[bin]))
    if rng.chance(pinned) { present.pinned.push(item) }
  }

  rng.shuffle(edit present.placed)
  if retires { retire_some(edit present, 2 * numbers.size, edit rng) }
  present
}

// Retires a few, many or all of the numbers below `end`, and repeats one. A pin in a retired bin
// gets the call refused, so those are usually dropped.
fn retire_some(edit present: Present, end: Int, edit rng: random.Rng) {
  share = [0.1, 0.2, 0.3, 0.5, 1.0][rng.below(5)]
  var retired = List.filled_by(end, number => number).filter(_ => rng.chance(share))
  retired.grow_by(2, rng.choice(present.placed).map(pair => pair.1) else 0)
  rng.shuffle(edit retired)
  if rng.chance(0.9) {
    leaving = present.placed.filter(pair => retired.has(pair.1)).map(pair => pair.0)
    present.pinned.retain(item => not leaving.has(item))
  }

  present.retired = retired
}

fn random_pairs(edit rng: random.Rng, item_count: Int, count: Int) -> List<(Int, Int)> {
  if item_count == 0 { return [] }
  List.filled_by(count, _ => (rng.below(item_count), rng.below(item_count)))
}
