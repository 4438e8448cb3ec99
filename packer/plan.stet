// Decides where each group goes in a repacking, and which number each bin has.

import ./around { pack_around_stayers }
import ./catalog { Load }
import ./consolidate { close_bins, trim_moves }
import ./every_way { try_every_way }
import ./layout { Layout }
import ./matching { layout_of, loads_of }
import ./move_floor { MoveFloor }
import ./pinned { Pinned }
import ./repair { keep_only_repairs, repair }
import ./search { Search }
import ./settle { settle }
import ./site { Site }
import ./tighten { Best, tighten }

pub data Plan {
  // The bins in use, in ascending order of the caller's numbers for them.
  numbers: List<Int>,
  loads: List<Load>,
  // Whether a search ruled out every packing with fewer bins that keeps the pins.
  search_finished: Bool,
  // Whether it found one, which took too many moves.
  is_held_by_limit: Bool,
}

// Small changes to the present bins save moves, but only plain packing's search can rule out fewer
// bins, and it's better at finding a very tight packing. So it goes first, with half of the steps.
pub fn plan(site: Site, pinned: Pinned, max_moves: Int, max_steps: Int) -> Plan {
  claim if result.search_finished {
    any Search.run(finished, _, _) returned outcome {
      outcome is :impossible and finished.bin_limit == result.numbers.size - 1
    }
  }

  (catalog, bound) = (pinned.catalog, pinned.lower_bound)
  first = pinned.first_packing()
  if site.numbers.is_empty() {
    best = tighten(catalog, first, bound, max_steps)
    return numbered(site, layout_of(site, pinned, best.loads), best)
  }

  repaired = repair(site, max_steps / 4)
  var layout = repaired.layout, steps_left = max_steps - repaired.steps
  (floor, allowed) = (MoveFloor(site), max(max_moves, layout.moves))

  // A packing from empty bins may move nearly every item, so the limit may bar it.
  if allowed < site.origins.sum(origin => origin.placed) {
    steps_left -= pack_around_stayers(site, edit layout, bound, steps_left / 3)
  }

  // The search ignores moves, so it only goes one bin further than the limit could.
  reachable = floor.bins_for(allowed)
  start = if first.size < layout.bins_in_use { first } else { loads_of(site, pinned, layout) }
  best = tighten(catalog, start, max(bound, reachable - 1), steps_left / 2)
  steps_left -= best.steps

  goal = max(reachable, if best.search_finished { best.loads.size } else { bound })
  steps_left -= close_bins(site, edit layout, goal, allowed, steps_left - steps_left / 3)
  if reachable <= best.loads.size < layout.bins_in_use {
    var fresh = layout_of(site, pinned, best.loads)
    settle(site, edit fresh)
    steps_left -= trim_moves(site, edit fresh, floor.moves_for(fresh.bins_in_use), steps_left / 2)
    if fresh.moves <= max(max_moves, layout.moves) { layout = fresh }
  }

  // The moves that are taken back may pay for closing another bin.
  loop {
    (bins, moves) = (layout.bins_in_use, layout.moves)
    steps_left -= trim_moves(site, edit layout, floor.moves_for(bins), steps_left)
    if layout.moves == moves { break }
    steps_left -= close_bins(site, edit layout, goal, max(max_moves, layout.moves), steps_left / 2)
    if layout.bins_in_use == bins { break }
  }

  try_every_way(site, edit layout, goal, max_moves, steps_left)
  if layout.moves > max_moves { keep_only_repairs(site, edit layout) }
  numbered(site, layout, best)
}

// Gives the added bins that are in use the lowest numbers that are neither present nor retired.
fn numbered(site: Site, layout: Layout, best: Best) -> Plan {
  taken = Set.of(site.numbers).union(site.retired)
  var bins = List<(Int, Int)>(), free = 0
  for bin, load in layout.loads {
    if load.is_empty() { continue }
    if bin < site.numbers.size {
      bins.push((site.numbers[bin], bin))
    } else {
      while taken.has(free) { free += 1 }
      bins.push((free, bin))
      free += 1
    }
  }

  bins.sort()
  Plan {
    numbers: bins.map(((number, _)) => number),
    loads: bins.map(((_, bin)) => layout.loads[bin]),
    search_finished: best.search_finished and best.loads.size == bins.size,
    is_held_by_limit: best.loads.size < bins.size,
  }
}
