import random
import /tests/helpers/samples { catalog_of, random_problem }

test "a pass lists what a plain scan would, as the room shrinks and groups run out" (seed: u32) {
  catalog = catalog_of(random_problem(seed, 60))
  var index = SizeIndex(catalog), rng = random.new(seed)
  for _ in 0..10 {
    var room = copy catalog.capacity
    index.start_pass()
    for number, kind in catalog.kinds {
      if index.counts[number] == 0 or not fits(kind.sizes, room) { continue }

      expect index.next_fit(room) == number
      if rng.chance(0.5) { index.remove(number, 1) }
      for edit spare in room { spare -= rng.below(spare / 8 + 1) }
    }

    expect index.next_fit(room) is none
    expect index.is_empty() == index.counts.all(count => count == 0)
  }
}
