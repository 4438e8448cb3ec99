import /tests/helpers/samples { in_bins, site_of, tens }
import ./repair { repair }

const full = Shape { groups: 1, largest: 2.0, conflicts: 0 }
const crowded = Shape { groups: 10, largest: 0.1, conflicts: 0 }

// Fails with bins of this shape for as long as that's allowed, and returns how often.
fn Patience.exhaust(edit self, shape: Shape) -> Int {
  var tries = 0
  while @allows(shape) {
    @note_failure(shape)
    tries += 1
  }

  tries
}

test "after failures with one shape, only bins that are unlike it are tried, until the next sweep" {
  var patience = Patience()
  expect patience.exhaust(full) == most_failures
  expect patience.exhaust(Shape { ..full, largest: 1.5 }) == 0
  expect patience.exhaust(crowded) == least_failures
  patience.start_sweep()
  expect patience.exhaust(full) == most_failures
}

test "a shape that fails while a later one succeeds gets one try a sweep, until it succeeds too" {
  var patience = Patience()
  _ = patience.exhaust(full)
  patience.note_success(crowded)
  patience.start_sweep()
  expect patience.exhaust(full) == 1
  patience.note_success(full)
  expect patience.exhaust(full) == most_failures
}

test "a light bin only comes before one that takes fewer moves when room is tight" {
  site = site_of(tens([9, 1, 1, 8]), in_bins([0, 1, 1, 2]))
  layout = repair(site).layout
  expect easiest_first(site, layout, is_room_tight: false) == [2, 0, 1]
  expect easiest_first(site, layout, is_room_tight: true) == [1, 2, 0]
}

test "failures only count once groups may be displaced" {
  var choice = BinChoice(max_moves: 10)
  for _ in 0..most_failures { choice.note_try(full, was_closed: false) }
  expect choice.patience.allows(full)

  choice.try_harder()
  for _ in 0..most_failures { choice.note_try(full, was_closed: false) }
  expect not choice.patience.allows(full)
}

test "an overrated bin earns another sweep, unless the limit rules some bin out" {
  site = site_of(tens([10, 1, 1, 1]), in_bins([0, 1, 1, 1]))
  (max_moves, expected) = each((3, true), (2, false))
  var choice = BinChoice { max_moves, patience: Patience { overrated: [full] } }
  _ = choice.start_sweep(site, repair(site).layout)
  choice.note_try(full, was_closed: false)
  expect choice.is_worth_another_sweep(site) == expected
}
