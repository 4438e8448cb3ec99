import ../common/problem { Problem }
import /tests/helpers/samples { in_bins, site_of, tens }
import ./repair { repair }

test "the bins that take the fewest moves are closed first" {
  site = site_of(tens([1, 1, 1, 3, 2, 2]), in_bins([0, 0, 0, 1, 2, 2]))
  var layout = repair(site).layout
  _ = close_bins(site, edit layout, goal: 1, max_moves: 2, max_steps: 100_000)
  expect (layout.bins_in_use, layout.moves) == (2, 1)
}

test "closing gives up on what can't be done, even with no end of steps" {
  site = site_of(tens([6, 6, 6, 2]), in_bins([0, 1, 2, 2]))
  var layout = repair(site).layout
  _ = close_bins(site, edit layout, 2, Int.max_value(), Int.max_value())
  expect (layout.bins_in_use, layout.moves) == (3, 0)
}

test "two groups that have changed places are changed back" {
  site = site_of(tens([6, 5, 4, 3]), in_bins([0, 1, 0, 1]))
  var layout = repair(site).layout
  layout.lift(site, 2)
  layout.put(site, 3, 0)
  layout.put(site, 2, 1)
  _ = trim_moves(site, edit layout, goal: 0, max_steps: 100_000)
  expect layout.moves == 0
}

test "a bin is used again if another is cheaper to close" {
  site = site_of(tens([4, 2, 2, 2]), in_bins([0, 1, 1, 1]))
  var layout = repair(site).layout
  for group in 1..4 { layout.put(site, group, 0) }
  _ = trim_moves(site, edit layout, goal: 0, max_steps: Int.max_value())
  expect (layout.bins_in_use, layout.moves) == (1, 1)
}

test "work that's cut short has spent its steps, and few more" (seed: u32, max_steps: u16) {
  var rng = random.new(seed)
  items = List.filled_by(100, _ => List.filled_by(2, _ => 100 + rng.below(301)))
  site = site_of(
    Problem { capacity: [1000, 1000], items },
    in_bins(List.filled_by(100, item => item / 2)),
  )
  var layout = repair(site).layout
  expect max_steps <= close_bins(site, edit layout, 1, 100, max_steps) <= Int(max_steps) + 10_000
  expect trim_moves(site, edit layout, 0, max_steps) <= Int(max_steps) + 10_000
}
