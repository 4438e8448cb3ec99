import ../common/problem { Problem }
import /tests/helpers/samples { catalog_of }

fn bound(problem: Problem) -> Int { find_clique(catalog_of(problem)).size }

test "any item needs a bin" {
  expect bound(Problem { capacity: [5], items: [] }) == 0
  expect bound(Problem { capacity: [5], items: [[0], [0]] }) == 1
}

test "items may clash in different measures" {
  expect bound(Problem { capacity: [10, 10], items: [[8, 3], [3, 8], [3, 8], [1, 1], [1, 1]] }) == 3
}

test "small items that are marked apart are found behind a large one" {
  apart: List<(Int, Int)> = [(1, 2), (1, 3), (2, 3)]
  expect bound(Problem { capacity: [10], items: [[5], [1], [2], [3]], apart }) == 3
  expect bound(Problem { capacity: [10], items: [[5], [1], [1], [1]], apart }) == 3
}

test "a clique may mix marked pairs and large items" {
  expect bound(Problem {
    capacity: [10],
    items: [[9], [9], [6], [2], [3]],
    apart: [(3, 4), (2, 3), (2, 4)],
  }) == 5
}

test "equal items that are apart from a third can still share a bin" {
  expect bound(Problem { capacity: [10], items: [[1], [1], [2]], apart: [(0, 2), (1, 2)] }) == 2
}
