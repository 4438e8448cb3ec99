import ../common/problem { Problem }
import /tests/helpers/samples { catalog_of, random_problem }
import ./largest_first { pack_largest_first }

test "refilling alone repairs a largest-first packing that wastes a tenth of most bins" {
  items = List.filled_by(300, item => List.filled(1, if item < 100 { 4 } else { 3 }))
  catalog = catalog_of(Problem { capacity: [10], items })
  var refill = Refill(catalog, pack_largest_first(catalog))
  expect refill.bin_count() == 117
  refill.run(catalog, 100, 1_000_000)
  expect refill.best().map(load => load.sorted()) == List<Load>.filled(100, [0, 1, 1])
}

test "an attempt that can't succeed leaves the best packing whole" (seed: u32) {
  catalog = catalog_of(random_problem(seed, 30))
  first = pack_largest_first(catalog)
  var refill = Refill(catalog, first)
  for _ in 0..10 {
    refill.run(catalog, 1, 500)
    expect refill.best().size == refill.bin_count() <= first.size
    expect refill.best().flatten().sorted() == first.flatten().sorted()
  }
}
