import ../common/present { PresentError }
import /tests/helpers/samples { in_bins, random_present, random_problem, site_of, tens }
import ./repair { repair }

test "a group displaces a smaller one, if the limit allows the move" {
  site = site_of(tens([6, 5, 4, 3]), in_bins([0, 1, 2, 1]))
  var shuffle = Shuffle(site, repair(site).layout)
  shuffle.close(site, 2)
  expect shuffle.finish(site, max_moves: 1, visits: 0, steps: 1000)
  expect shuffle.layout.bin_of == [0, 1, 0, 1]

  tight = site_of(tens([7, 6, 4, 3]), in_bins([0, 1, 2, 1]))
  for max_moves in [1, 2] {
    var attempt = Shuffle(tight, repair(tight).layout)
    attempt.close(tight, 2)
    expect attempt.finish(tight, max_moves, visits: 100, steps: 100_000) == (max_moves == 2)
    expect attempt.layout.bin_of == if max_moves == 2 { [0, 1, 1, 0] } else { [0, 1, 2, 1] }
  }
}

test "a change keeps the pins and the limit, or else is undone" (seed: u32, extra_moves: u8) {
  problem = random_problem(seed, 30)
  site = site_of(problem, random_present(problem, seed)) catch PresentError(_) { return }
  if site.origins.is_empty() { return }

  var shuffle = Shuffle(site, repair(site).layout)
  max_moves = shuffle.layout.moves + extra_moves % 10
  for bin in 0..shuffle.layout.loads.size {
    before = copy shuffle.layout
    if before.loads[bin].any(group => site.origins[group].pin is not none) { continue }

    shuffle.close(site, bin)
    is_done = shuffle.finish(site, max_moves, visits: 20, steps: 10_000)
    layout = shuffle.layout
    expect if is_done { layout.loads[bin].is_empty() } else { layout.bin_of == before.bin_of }
    expect layout.moves <= max_moves and layout.bins_in_use <= before.bins_in_use
    expect layout.spare.all(spare => spare.all(room => room >= 0))
    for group, origin in site.origins {
      expect layout.bin_of[group] is some(end) and (origin.pin else end) == end
    }

    for each, load in layout.loads { expect shuffle.open.bins.has(each) == (load.size > 0) }
  }
}
