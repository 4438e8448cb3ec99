// Decides where each group goes in a repacking, and which number each bin has.

import ../common/catalog { Load }
import ../pack/search { Search }
import ../pack/tighten { Best, tighten }
import ./around { pack_around_stayers }
import ./consolidate { close_bins, trim_moves }
import ./every_way { try_every_way }
import ./layout { Layout }
import ./matching { layout_of, loads_of }
import ./move_floor { MoveFloor }
import ./plain_problem { PlainProblem }
import ./repair { keep_only_repairs, repair }
import ./settle { settle }
import ./site { Site }

pub data Plan {
  // The bins in use, in ascending order of the caller's numbers for them.
  numbers: List<Int>,
  loads: List<Load>,
  // Whether a search ruled out every packing with fewer bins that keeps the pins.
  search_finished: Bool,
  // Whether it found one, which took too many moves.
  is_held_by_limit: Bool,
}

pub fn plan(
  site: Site,
  plain: PlainProblem,
  lower_bound: Int,
  max_moves: Int,
  max_steps: Int,
) -> Plan {
  claim if result.search_finished {
    any Search.run(finished, _, _) returned outcome {
      outcome is :impossible and finished.bin_limit == result.numbers.size - 1
    }
  }

  // If nothing can stay where it is, every packing takes the same moves.
  first = plain.first_packing(site)
  if site.origins.all(origin => origin.homes.is_empty()) {
    best = tighten(plain.catalog, first, lower_bound, max_steps)
    return numbered(site, layout_of(site, plain, best.loads), best)
  }

  // A limit that lets every item move starts from the very answer that a limit of 0 gets with a
  // tenth of the steps, so it can't do worse than that.
  is_unlimited = max_moves >= site.origins.sum(origin => origin.placed)
  (limit, steps) = if is_unlimited { (0, max_steps / 10) } else { (max_moves, max_steps) }

  repaired = repair(site, steps / 4)
  var layout = repaired.layout, steps_left = steps - repaired.steps
  steps_left -= pack_around_stayers(site, edit layout, lower_bound, steps_left / 3)
  var best = improve(site, plain, lower_bound, edit layout, first, limit, steps_left)
  if is_unlimited {
    best = improve(site, plain, lower_bound, edit layout, best.loads, max_moves, max_steps - steps)
  }

  numbered(site, layout, best)
}

// Looks for fewer bins within the limit, and then for fewer moves. A layout that's within the limit
// never gets worse. `known` is a packing at any cost in moves, and it returns one that's as tight.
//
// Small changes to the present bins save moves, but only plain packing's search can rule out fewer
// bins, and it's better at finding a very tight packing. So it goes first, with half of the steps.
fn improve(
  site: Site,
  plain: PlainProblem,
  lower_bound: Int,
  edit layout: Layout,
  take known: List<Load>,
  max_moves: Int,
  max_steps: Int,
) -> Best {
  claim if result.search_finished {
    any Search.run(finished, _, _) returned outcome {
      outcome is :impossible and finished.bin_limit == result.loads.size - 1
    }
  }

  (catalog, bound) = (plain.catalog, lower_bound)
  (floor, allowed) = (MoveFloor(site), max(max_moves, layout.moves))

  // The search ignores moves, so it only goes one bin further than the limit could.
  reachable = floor.bins_for(allowed)
  start = if known.size < layout.bins_in_use { known } else { loads_of(site, plain, layout) }
  best = tighten(catalog, start, max(bound, reachable - 1), max_steps / 2)
  var steps_left = max_steps - best.steps

  goal = max(reachable, if best.search_finished { best.loads.size } else { bound })
  steps_left -= close_bins(site, edit layout, goal, allowed, steps_left - steps_left / 3)
  if reachable <= best.loads.size < layout.bins_in_use {
    var fresh = layout_of(site, plain, best.loads)
    settle(site, edit fresh)
    steps_left -= trim_moves(site, edit fresh, floor.moves_for(fresh.bins_in_use), steps_left / 2)
    if fresh.moves <= max(max_moves, layout.moves) { layout = fresh }
  }

  // The moves that are taken back may pay for closing another bin, so some steps are kept for that.
  loop {
    (bins, moves) = (layout.bins_in_use, layout.moves)
    kept = if bins > best.loads.size and moves <= max_moves { steps_left / 3 } else { 0 }
    steps_left -= trim_moves(site, edit layout, floor.moves_for(bins), steps_left - kept)
    if layout.moves == moves { break }
    steps_left -= close_bins(site, edit layout, goal, max(max_moves, layout.moves), steps_left / 2)
    if layout.bins_in_use == bins { break }
  }

  try_every_way(site, edit layout, goal, max_moves, steps_left)
  if layout.moves > max_moves { keep_only_repairs(site, edit layout) }
  best
}

// Gives the added bins that are in use the lowest numbers that are neither present nor retired.
fn numbered(site: Site, layout: Layout, best: Best) -> Plan {
  taken = Set.of(site.numbers).union(site.retired)
  var bins = List<(Int, Int)>(), free = 0
  for bin, load in layout.loads {
    if load.is_empty() { continue }
    if bin < site.numbers.size {
      bins.push((site.numbers[bin], bin))
    } else {
      while taken.has(free) { free += 1 }
      bins.push((free, bin))
      free += 1
    }
  }

  bins.sort()
  Plan {
    numbers: bins.map(((number, _)) => number),
    loads: bins.map(((_, bin)) => layout.loads[bin]),
    search_finished: best.search_finished and best.loads.size == bins.size,
    is_held_by_limit: best.loads.size < bins.size,
  }
}
