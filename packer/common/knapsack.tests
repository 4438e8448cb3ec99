import /tests/helpers/samples { catalog_of }
import ./problem { Problem }

fn choose(kept: [Int], offered: [Int], to_beat: F64, apart: List<(Int, Int)> = []) -> Choice? {
  catalog = catalog_of(Problem { capacity: [10], items: [[6], [4], [4], [3], [2]], apart })
  var knapsack = Knapsack(catalog)
  knapsack.choose(catalog, kept, offered, [7.0, 5.0, 3.5, 1.0], to_beat)
}

test "it takes the most valuable choice, which needn't have the most valuable group" {
  expect choose([], [0, 1, 1, 2, 3], 0.0) == Choice { taken: [0, 1], left: [1, 2, 3] }
  expect choose([3], [1, 0, 2, 1], 0.0) == Choice { taken: [1, 1], left: [0, 2] }
}

test "it keeps clear of groups that are apart from a kept one" {
  expect choose([3], [0, 2], 0.0, apart: [(0, 4)]) == Choice { taken: [2], left: [0] }
}

test "a choice that's only as good is no choice" { expect choose([], [0, 1, 2], 12.0) is none }
