import ../common/present { PresentError }
import /tests/helpers/samples { random_present, random_problem, site_of }
import /tests/repack_model { every_outcome }
import ./repair { repair }

test "it finds the best answer alone, and with no steps it changes nothing" (seed: u32, limit: u8) {
  problem = random_problem(seed, 6)
  present = random_present(problem, seed, retires: each(false, true))
  site = site_of(problem, present) catch PresentError(_) { return }
  first = repair(site).layout
  max_moves = Int(limit % 5)

  var layout = copy first
  try_every_way(site, edit layout, 0, max_moves, max_steps: 0)
  expect layout.bin_of == first.bin_of

  try_every_way(site, edit layout, 0, max_moves, max_steps: Int.max_value())
  best =
    every_outcome(problem, present).min_by(((bins, moves)) => (max(moves, max_moves), bins, moves))
  expect best == (layout.bins_in_use, layout.moves)
}
