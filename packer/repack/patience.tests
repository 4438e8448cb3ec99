const full = Shape { groups: 1, largest: 2.0, conflicts: 0 }
const crowded = Shape { groups: 10, largest: 0.1, conflicts: 0 }

// Fails with bins of this shape for as long as that's allowed, and returns how often.
fn Patience.exhaust(edit self, shape: Shape) -> Int {
  var tries = 0
  while @allows(shape) {
    @note_failure(shape)
    tries += 1
  }

  tries
}

test "after failures with one shape, only bins that are unlike it are tried, until the next sweep" {
  var patience = Patience()
  expect patience.exhaust(full) == most_failures
  expect patience.exhaust(Shape { ..full, largest: 1.5 }) == 0
  expect patience.exhaust(crowded) == least_failures
  patience.start_sweep()
  expect patience.exhaust(full) == most_failures
}

test "a shape that fails while a later one succeeds gets one try a sweep, until it succeeds too" {
  var patience = Patience()
  _ = patience.exhaust(full)
  patience.note_success(crowded)
  patience.start_sweep()
  expect patience.exhaust(full) == 1
  patience.note_success(full)
  expect patience.exhaust(full) == most_failures
}
