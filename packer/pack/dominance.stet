// Recognizes completions that the search can skip, because another one is at least as good.
//
// Each rule turns any packing that has this bin into one with no more bins, in which this bin has
// more of some kind and no less of any earlier one. That can't go on forever, so if there's a
// packing at all, there's one whose bin no rule skips.

import ../common/catalog { Catalog }
import ../common/open_bin { OpenBin, fits }
import ./stock { Stock }

// Each trade can take a pass over the stock, so a bin with many groups would cost more than it
// saves.
const most_groups_to_trade = 32
const most_groups_to_pair = 6

// The bin's load has to be in ascending order, and to start with the largest kind in the stock.
pub fn is_dominated(catalog: Catalog, edit stock: Stock, bin: OpenBin) -> Bool {
  load = bin.load

  // If another group would fit, it may as well come here from whichever bin it would go in.
  if stock.first_fit(catalog, bin, load[0]) is not none { return true }

  if load.size > most_groups_to_trade { return false }
  for i in 1..load.size {
    if i > 1 and load[i] == load[i - 1] { continue }
    if can_trade_up(catalog, edit stock, bin, [load[i]]) { return true }
    if load.size > most_groups_to_pair { continue }
    for j in i + 1..load.size {
      if can_trade_up(catalog, edit stock, bin, [load[i], load[j]]) { return true }
    }
  }

  false
}

// Whether these groups could change places with one from an earlier kind that's as large as their
// sum.
fn can_trade_up(catalog: Catalog, edit stock: Stock, bin: OpenBin, leaving: [Int]) -> Bool {
  // Nothing is known about the bin that they'd go to, except that it would have the room.
  if leaving.any(kind => not catalog.kinds[kind].conflicts.is_empty()) { return false }

  freed = List.filled_by(
    bin.spare.size,
    measure => leaving.sum(kind => catalog.kinds[kind].sizes[measure]),
  )
  room = List.filled_by(freed.size, measure => bin.spare[measure] + freed[measure])
  larger = stock.first_fit_in(catalog, bin, room, bin.load[0]) else return false
  larger < leaving[0] and fits(freed, catalog.kinds[larger].sizes)
}
