// Repacks generated problems after several kinds of change, and prints the bins and moves that each
// took in all. The arguments are the number of items, and the number of problems of each shape.

import fewest_bins { Present, Problem, pack, repack }
import random

table Shape | measures: Int | smallest: Int | largest: Int | models: Int {
  small     | 1             | 20            | 120          | 1_000_000
  large     | 1             | 100           | 500          | 1_000_000
  machines  | 2             | 10            | 120          | 1_000_000
  crates    | 2             | 100           | 400          | 1_000_000
  flavors   | 2             | 10            | 200          | 12
}

// The items were packed tightly, and then these percentages of them ended, grew or started.
table Change | ended: Int | grown: Int | started: Int | max_moves: Int? {
  start      | 0          | 0          | 1            | none
  grow       | 2          | 2          | 0            | none
  grow_held  | 2          | 2          | 0            | 0
  end        | 20         | 0          | 0            | none
  end_held   | 20         | 0          | 0            | 40
  churn      | 10         | 5          | 10           | none
  churn_held | 10         | 5          | 10           | 40
}

const capacity = 1000

fn generate(shape: Shape, change: Change, item_count: Int, seed: Int) -> (Problem, Present) {
  var rng = random.new(seed)
  models = List.filled_by(min(shape.models, 10 * item_count), _ => {
    List.filled_by(shape.measures, _ => rng.between(shape.smallest, shape.largest))
  })

  before = Problem {
    capacity: List.filled(shape.measures, capacity),
    items: List.filled_by(item_count, _ => models[rng.below(models.size)]),
  }

  var problem = Problem { ..before, items: [] }, present = Present { placed: [] }
  for number, bin in pack(before, max_steps: 5_000_000).bins {
    for item in bin.items {
      if rng.below(100) < change.ended { continue }
      growth = if rng.below(100) < change.grown { 150 } else { 100 }
      present.placed.push((problem.items.size, number))
      problem.items.push(before.items[item].map(size => size * growth / 100))
    }
  }

  for _ in 0..item_count * change.started / 100 {
    problem.items.push(models[rng.below(models.size)])
  }

  (problem, present)
}

fn main() -> u8 {
  [item_count, problems] = Env.args().filter_map(arg => arg.parse_digits(10)) else {
    Log.line("usage: ITEMS PROBLEMS")
    return 2
  }

  for change in Change.all {
    for shape in Shape.all {
      var bins = 0, bound = 0, moves = 0, time = 0s
      for seed in 0..Int(problems) {
        (problem, present) = generate(shape, change, Int(item_count), seed)
        start = Clock.monotonic()
        repacking = repack(problem, present, change.max_moves)
        time += Clock.monotonic() - start
        bins += repacking.bins.size
        bound += repacking.lower_bound
        moves += repacking.moves.size
      }

      Console.print(
        "{change.name} {shape.name}: bins {bins}, bound {bound}, moves {moves}, {time.ms()} ms"
      )
    }
  }

  0
}
