// Packs generated problems of several shapes, and prints how close each shape came to its bound.
// The arguments are the number of items, the number of problems of each shape, and optionally the
// steps to allow for each.

import fewest_bins { Problem, pack }
import random

table Shape     | measures: Int | capacity: Int | smallest: Int | largest: Int {
  uniform       | 1             | 150           | 20            | 100
  triplets      | 1             | 1000          | 250           | 500
  fine_grained  | 1             | 100_000       | 20_000        | 35_000
  wide_range    | 1             | 1_000_000_000 | 1             | 700_000_000
  two_measures  | 2             | 1000          | 100           | 400
  two_large     | 2             | 1000          | 1             | 1000
  five_measures | 5             | 1000          | 1             | 400
  conflicts     | 1             | 150           | 20            | 100
  replicas      | 2             | 64            | 1             | 24
}

fn generate(shape: Shape, item_count: Int, seed: Int) -> Problem {
  var rng = random.new(seed)
  var problem = Problem {
    capacity: List.filled(shape.measures, shape.capacity),
    items: List.filled_by(item_count, _ => {
      List.filled_by(
        shape.measures,
        _ => shape.smallest + rng.below(shape.largest - shape.smallest + 1),
      )
    }),
  }

  if shape is :triplets { cut_into_triplets(edit problem, edit rng) }
  if shape is :conflicts { add_conflicts(edit problem, edit rng) }
  if shape is :replicas { make_replicas(edit problem) }
  problem
}

// Every three items fill a bin exactly, so the bound can be met, but only with no room to spare.
fn cut_into_triplets(edit problem: Problem, edit rng: random.Rng) {
  for at in 0..problem.items.size - 2 by 3 {
    first = 380 + rng.below(111)
    second = 250 + rng.below((1000 - first) / 2 - 249)
    for offset, size in [first, second, 1000 - first - second] {
      problem.items[at + offset] = [size]
    }
  }
}

fn add_conflicts(edit problem: Problem, edit rng: random.Rng) {
  count = problem.items.size
  for _ in 0..count * min(count / 2, 20) {
    (a, b) = (rng.below(count), rng.below(count))
    if a != b { problem.apart.push((a, b)) }
  }
}

// Each job has five copies, which have to run on different machines.
fn make_replicas(edit problem: Problem) {
  for item in 0..problem.items.size {
    for earlier in item - item % 5..item {
      problem.items[item] = problem.items[earlier]
      problem.apart.push((earlier, item))
    }
  }
}

fn main() -> u8 {
  numbers = Env.args().map(arg => arg.to_int() else -1)
  if not 2 <= numbers.size <= 3 or numbers.any(number => number < 0) {
    Log.line("usage: ITEMS PROBLEMS [STEPS]")
    return 2
  }

  max_steps = numbers.get(2) else fewest_bins.default_max_steps
  for shape in Shape.all {
    var first = 0, bins = 0, bound = 0, minimal = 0, time = 0s
    for seed in 0..numbers[1] {
      problem = generate(shape, numbers[0], seed)
      first += pack(problem, max_steps: 0).bins.size

      start = Clock.monotonic()
      packing = pack(problem, max_steps)
      time += Clock.monotonic() - start
      bins += packing.bins.size
      bound += packing.lower_bound
      minimal += Int(packing.is_minimal())
    }

    Console.print(
      "{shape.name}: first {first}, bins {bins}, bound {bound}, minimal {minimal}, {time.ms()} ms"
    )
  }

  0
}
