// Short forms of a repacking, for the tests and the scripts to compare.

import fewest_bins { Repacking }

pub fn numbers(repacking: Repacking) -> List<Int> { repacking.bins.map(bin => bin.number) }

// The bins, the moves, the bound, and whether it's minimal.
pub fn summary(repacking: Repacking) -> (Int, Int, Int, Bool) {
  (repacking.bins.size, repacking.moves.size, repacking.lower_bound, repacking.is_minimal())
}
