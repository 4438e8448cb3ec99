// Decides where each group goes in a repacking, and which number each bin has.

import ./catalog { Load }
import ./largest_first { pack_largest_first }
import ./layout { Layout }
import ./matching { layout_of, loads_of }
import ./move_floor { MoveFloor }
import ./pinned { Pinned }
import ./repair { repair }
import ./settle { settle }
import ./site { Site }
import ./tighten { Best, tighten }

pub data Plan {
  // The bins in use, in ascending order of the caller's numbers for them.
  numbers: List<Int>,
  loads: List<Load>,
  // Whether a search ruled out every packing with fewer bins that keeps the pins.
  search_finished: Bool,
  // Whether it found one, which took too many moves.
  is_held_by_limit: Bool,
}

pub fn plan(site: Site, pinned: Pinned, max_moves: Int, max_steps: Int) -> Plan {
  catalog = pinned.catalog
  first = pack_largest_first(catalog)
  if site.numbers.is_empty() {
    best = tighten(catalog, first, pinned.lower_bound, max_steps)
    return numbered(site, layout_of(site, pinned, best.loads), best)
  }

  var layout = repair(site)

  // The search ignores moves, so it only goes one bin further than the limit could.
  reachable = MoveFloor(site).bins_for(max(max_moves, layout.moves))
  start = if first.size < layout.bins_in_use { first } else { loads_of(site, pinned, layout) }
  best = tighten(catalog, start, max(pinned.lower_bound, reachable - 1), max_steps)
  if best.loads.size < layout.bins_in_use {
    var fresh = layout_of(site, pinned, best.loads)
    settle(site, edit fresh)
    if fresh.moves <= max_moves { layout = fresh }
  }

  numbered(site, layout, best)
}

// Gives the added bins that are in use the lowest numbers that no present bin has.
fn numbered(site: Site, layout: Layout, best: Best) -> Plan {
  taken = Set.of(site.numbers)
  var bins = List<(Int, Int)>(), free = 0
  for bin, load in layout.loads {
    if load.is_empty() { continue }
    if bin < site.numbers.size {
      bins.push((site.numbers[bin], bin))
    } else {
      while taken.has(free) { free += 1 }
      bins.push((free, bin))
      free += 1
    }
  }

  bins.sort()
  Plan {
    numbers: bins.map(((number, _)) => number),
    loads: bins.map(((_, bin)) => layout.loads[bin]),
    search_finished: best.search_finished and best.loads.size == bins.size,
    is_held_by_limit: best.loads.size < bins.size,
  }
}
