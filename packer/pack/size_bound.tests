test "the total size is a bound" {
  expect size_bound([], 10) == 0
  expect size_bound([0, 0], 0) == 0
  expect size_bound([1, 2, 3, 4], 10) == 1
  expect size_bound([1, 2, 3, 4, 1], 10) == 2
}

test "a bin has room for only so many large items" {
  expect size_bound(List.filled(10, 51), 100) == 10
  expect size_bound(List.filled(10, 34), 100) == 5
  expect size_bound(List.filled(1000, 3), 1001) == 4
}

test "room that's too small for anything is wasted" {
  expect size_bound([70, 70, 70, 31, 31, 31, 31], 100) == 5
  expect size_bound(List.filled(25, 4) + List.filled(17, 6), 101) == 3
}

test "sizes can be as large as an Int" {
  most = Int.max_value()
  expect size_bound([most, most - 1, most / 2, most / 2 + 1, 2], most) == 4
}

test "the sweep finds the best of all thresholds" (picks: List<u8>, limit: u8) {
  capacity = Int(limit) % 40 + 1
  sizes = picks.map(pick => Int(pick) % (capacity + 1)).sorted()
  var best = 0
  for rounding in roundings(sizes, capacity) {
    for threshold in 0..=capacity / 2 {
      best = max(best, bins_needed(sizes, Scoring { capacity, rounding, threshold }))
    }
  }

  expect size_bound(sizes, capacity) == best
}
