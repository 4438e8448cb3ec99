// The exhaustive search by itself, against the slow model and within its steps.

import fewest_bins { Problem }
import ../packer/pack/search { Search }
import ./helpers/problems { ring_of }
import ./helpers/samples { catalog_of, outcome, random_problem }
import ./model { fewest_possible }

// Tiny batches and turns make the search pause and resume everywhere that it can.
test "the search finds the fewest bins, and rules out one less" (seed: u32) {
  problem = random_problem(seed, 10)
  fewest = fewest_possible(problem)
  for steps in [1, 10_000] {
    if fewest > 0 {
      expect outcome(problem, fewest, batch_steps: steps, turn_steps: steps) is :found(loads)
        and loads.size == fewest
    }

    if fewest > 1 {
      expect outcome(problem, fewest - 1, batch_steps: steps, turn_steps: steps) is :impossible
    }
  }
}

test "items of no size can't spill into an extra bin" {
  problem = Problem { capacity: [0], items: List<List<Int>>.filled(5, [0]), apart: ring_of(5) }
  expect outcome(problem, 2, batch_steps: 100, turn_steps: 100) is :impossible
  expect outcome(problem, 3, batch_steps: 100, turn_steps: 100) is :found(_)
}

test "a crowd of small items doesn't stop the search from finishing" {
  problem = Problem {
    capacity: [5000],
    items: List.filled_by(60, item => List.filled(1, 60 - item)),
    apart: ring_of(5),
  }

  catalog = catalog_of(problem)
  var search = Search(catalog, 2)
  expect search.run(catalog, 100_000) is :impossible
}

test "one search goes on to tighter packings, even if its limit drops while it's paused" (
  seed: u32,
  drop_at: u8,
) {
  problem = random_problem(seed, 10)
  fewest = fewest_possible(problem)
  if fewest == 0 { return }

  catalog = catalog_of(problem)
  var search = Search(catalog, fewest + 3, batch_steps: 1), best = fewest + 4, turn = 0
  loop {
    if turn == drop_at and best > fewest { search.lower_limit(catalog, fewest) }
    turn += 1
    match search.run(catalog, 1) {
      :found(loads) => {
        expect loads.size < best
        best = loads.size
      }
      :impossible => break
      :paused => {}
    }
  }

  expect best == fewest
}

test "a bin of many different groups doesn't carry the search far past its steps" {
  items = List.filled_by(2000, item => List.filled(1, item))
  catalog = catalog_of(Problem { capacity: [10_000_000], items, apart: ring_of(5) })
  var search = Search(catalog, 2)
  _ = search.run(catalog, 1)
  expect search.steps() < 50_000
}

test "nor does a bin of equal groups, when all the later kinds are barred from it" {
  var items =
    List.filled_by(2000, item => List.filled(1, if item < 1000 { 2000 } else { item - 1000 }))
  items[0] = [5000]
  apart = List.filled_by(1000, item => (0, 1000 + item))
  catalog = catalog_of(Problem { capacity: [10_000_000], items, apart })
  var search = Search(catalog, 2)
  _ = search.run(catalog, 1)
  expect search.steps() < 50_000
}
