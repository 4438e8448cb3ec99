import ../common/problem { Problem }
import /tests/helpers/samples { catalog_of }

fn least_of(counts: [Int], spare: [Int], kind: Int) -> List<Int> {
  catalog = catalog_of(Problem { capacity: [100, 100], items: [[50, 50], [30, 10], [25, 5]] })
  var reach = Reach(catalog), least = List.filled(2, 0)
  reach.update(catalog, counts, 0)
  reach.least_spare(spare, kind, edit least)
  least
}

test "a bin can't take more than is in stock" {
  expect least_of([1, 1, 1], [100, 100], 1) == [45, 85]
  expect least_of([1, 0, 1], [100, 100], 0) == [25, 45]
  expect least_of([1, 1, 1], [100, 100], 0) == [0, 35]
}

test "a bin can't take more groups than its tightest measure has room for" {
  expect least_of([9, 9, 9], [70, 100], 1) == [10, 80]
}
