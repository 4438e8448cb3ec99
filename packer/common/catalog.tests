import /tests/helpers/samples { catalog_of }
import ./problem { Problem }

test "kinds are ordered by the shares of a bin that they take" {
  catalog =
    catalog_of(Problem { capacity: [10, 1000, 0], items: [[1, 300, 0], [5, 0, 0], [1, 300, 0]] })
  expect catalog.kinds.map(kind => kind.groups) == [[1], [0, 2]]
}

test "sizes that a float can't tell apart are still in order" {
  huge = 1 << 60
  catalog = catalog_of(Problem { capacity: [2 * huge], items: [[huge], [huge + 1]] })
  expect catalog.kinds.map(kind => kind.groups) == [[1], [0]]
}

test "equal groups are one kind only if they have the same conflicts" {
  catalog =
    catalog_of(Problem { capacity: [9], items: [[5], [2], [2], [2]], apart: [(0, 1), (3, 0)] })
  expect catalog.kinds.map(kind => kind.groups) == [[0], [2], [1, 3]]
  expect catalog.kinds.map(kind => kind.conflicts) == [[2], [], [0]]
}

test "replicas that are all apart are one kind, which conflicts with itself" {
  catalog =
    catalog_of(Problem { capacity: [9], items: [[2], [2], [2]], apart: [(0, 1), (1, 2), (0, 2)] })
  expect catalog.kinds.map(kind => (kind.groups, kind.conflicts)) == [([0, 1, 2], [0])]
}
