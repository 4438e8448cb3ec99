import ../common/problem { Problem }
import /tests/helpers/samples { catalog_of, random_problem }

// Gives each group in turn to the first bin that can take it.
fn plain_first_fit(catalog: Catalog) -> List<Load> {
  var loads = List<Load>()
  for number, kind in catalog.kinds {
    for _ in kind.groups {
      match loads.find_where(load => is_allowed(catalog, load, number)) {
        some(at) => loads[at].push(number)
        none => loads.push([number])
      }
    }
  }

  loads
}

fn is_allowed(catalog: Catalog, load: Load, newcomer: Int) -> Bool {
  for measure, limit in catalog.capacity {
    if (load + [newcomer]).sum(kind => catalog.kinds[kind].sizes[measure]) > limit { return false }
  }

  not load.any(kind => catalog.kinds[kind].conflicts.has(newcomer))
}

test "it matches the plain first fit" (seed: u32) {
  catalog = catalog_of(random_problem(seed, 60))
  expect pack_largest_first(catalog) == plain_first_fit(catalog)
}

test "a bin with all the room that an Int holds isn't offered groups that have run out" {
  catalog = catalog_of(Problem {
    capacity: [Int.max_value()],
    items: [[Int.max_value()], [0], [0], [0]],
    apart: [(1, 2), (0, 1), (0, 2)],
  })

  expect pack_largest_first(catalog) == [[0, 2], [1], [1]]  // Kind 1 is the pair that stays apart.
}

test "bins that are started are filled first, in their order" {
  catalog =
    catalog_of(Problem { capacity: [10], items: [[8], [7], [4], [4], [2]], apart: [(1, 4)] })
  expect pack_largest_first(catalog, [[1], [2]]) == [[1], [2, 2, 3], [0]]
  expect pack_largest_first(catalog, [[0, 3], [1], [2, 2], []]) == [[0, 3], [1], [2, 2], []]
}
