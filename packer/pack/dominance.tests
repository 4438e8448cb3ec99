import ../common/problem { Problem }
import /tests/helpers/samples { catalog_of }

// The items have to be different and in descending order, so that each one's number is its kind's.
fn skips(items: List<List<Int>>, load: [Int], apart: List<(Int, Int)> = []) -> Bool {
  catalog = catalog_of(Problem { capacity: List.filled(items[0].size, 20), items, apart })
  var stock = Stock(catalog), bin = OpenBin(catalog)
  bin.add_all(catalog, load)
  is_dominated(catalog, edit stock, bin)
}

test "a bin that has room for another group is skipped, unless they're apart" {
  expect skips([[10], [6], [3]], [0, 1])
  expect not skips([[10], [6], [3]], [0, 1], apart: [(0, 2)])
}

test "a bin is skipped if one or two of its groups could make way for a larger one" {
  expect skips([[10], [9], [8]], [0, 2])
  expect skips([[10], [9], [5], [4]], [0, 2, 3])
  expect not skips([[10], [9], [6], [4]], [0, 2, 3])
}

test "a group that has conflicts may have nowhere else to go" {
  expect not skips([[10], [9], [8]], [0, 2], apart: [(1, 2)])
  expect not skips([[11], [10], [9], [8]], [0, 3], apart: [(1, 3)])
}

test "the larger group has to be as large in every measure" {
  expect not skips([[10, 10], [9, 5], [4, 6]], [0, 2])
  expect skips([[10, 10], [9, 6], [4, 6]], [0, 2])
}
