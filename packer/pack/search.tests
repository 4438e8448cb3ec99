import ../common/problem { Problem }
import /tests/helpers/problems { ring_of }
import /tests/helpers/samples { catalog_of, random_problem }
import /tests/model { fewest_possible }

test "a search that has little room to remember failures keeps to it, and still finishes" {
  // The ring of 11 can't go in two bins, and there are many ways to fill the first.
  ring = ring_of(11)
  catalog =
    catalog_of(Problem { capacity: [11], items: List<List<Int>>.filled(11, [0]), apart: ring })
  var search = Search { ..Search(catalog, 2), memory_left: 12 }, most = 0
  while search.run(catalog, 1) is :paused {
    most = max(most, search.refuted.keys().sum(load => load.size))
  }

  expect 0 < most <= 12
  expect search.run(catalog, 1) is :impossible
}

test "a search with little room for its levels keeps count of it, and misses nothing" (seed: u32) {
  problem = random_problem(seed, 10)
  catalog = catalog_of(problem)
  if catalog.kinds.is_empty() { return }

  for room in [0, 10, 30] {
    var search = Search { ..Search(catalog, 10), room_for_levels: room }
    while search.run(catalog, 1) is not :impossible {
      kept = search.levels.sum(level => level.number_count())
      expect kept + search.room_for_levels == room
    }

    expect search.bin_limit == fewest_possible(problem) - 1
  }
}
