// Improves a layout: it looks for fewer bins within the limit on moves, and then for fewer moves.

import ../common/catalog { Load }
import ../pack/search { Search }
import ../pack/tighten { Best, tighten }
import ./budget { Budget }
import ./consolidate { close_bins, trim_moves }
import ./every_way { try_every_way }
import ./layout { Layout }
import ./matching { layout_of, loads_of }
import ./move_floor { MoveFloor }
import ./plain_problem { PlainProblem }
import ./repair { keep_only_repairs }
import ./settle { settle }
import ./site { Site }

// What's being repacked, in both of its forms, and a bound for the packings that keep its pins.
pub data Task { site: Site, plain: PlainProblem, lower_bound: Int }

// What the small changes work toward.
data Aim {
  max_moves: Int,
  floor: MoveFloor,
  // No layout that's allowed has fewer bins than this.
  least_bins: Int,
}

// A layout that's within the limit never gets worse. `known` is a packing at any cost in moves, and
// it returns one that's as tight.
//
// Small changes to the present bins save moves, but only plain packing's search can rule out fewer
// bins, and it's better at finding a very tight packing. So it goes first.
pub fn improve(
  task: Task,
  edit layout: Layout,
  take known: List<Load>,
  max_moves: Int,
  max_steps: Int,
) -> Best {
  claim if result.search_finished {
    any Search.run(finished, _, _) returned outcome {
      outcome is :impossible and finished.bin_limit == result.loads.size - 1
    }
  }

  var budget = Budget(max_steps)
  floor = MoveFloor(task.site)
  reachable = floor.bins_for(allowed_moves(layout, max_moves))
  best = search_afresh(task, layout, known, reachable, edit budget)
  fewest = if best.search_finished { best.loads.size } else { task.lower_bound }
  aim = Aim { max_moves, floor, least_bins: max(reachable, fewest) }

  budget.spend(aim.close_bins(task.site, edit layout, budget.all_but(:kept_for_trims)))
  if reachable <= best.loads.size < layout.bins_in_use {
    adopt_if_allowed(task, edit layout, best.loads, aim, edit budget)
  }

  trim_and_close(task.site, edit layout, aim, best.loads.size, edit budget)
  try_every_way(task.site, edit layout, aim.least_bins, max_moves, budget.left)

  // Only repairs may exceed the limit.
  if layout.moves > max_moves { keep_only_repairs(task.site, edit layout) }
  best
}

// Repairs are made even beyond the limit, and then a change only has to add no moves.
fn allowed_moves(layout: Layout, max_moves: Int) -> Int { max(max_moves, layout.moves) }

// Runs plain packing's search, from the tighter of the layout and the known packing. It ignores
// moves, so it only goes one bin below what's `reachable`, which shows that the limit is at fault.
fn search_afresh(
  task: Task,
  layout: Layout,
  take known: List<Load>,
  reachable: Int,
  edit budget: Budget,
) -> Best {
  claim if result.search_finished {
    any Search.run(finished, _, _) returned outcome {
      outcome is :impossible and finished.bin_limit == result.loads.size - 1
    }
  }

  start = if known.size < layout.bins_in_use {
    known
  } else {
    loads_of(task.site, task.plain, layout)
  }

  goal = max(task.lower_bound, reachable - 1)
  best = tighten(task.plain.catalog, start, goal, budget.share(:plain_search))
  budget.spend(best.steps)
  best
}

// Replaces the layout with this tighter packing, if enough of its moves can be taken back.
fn adopt_if_allowed(task: Task, edit layout: Layout, loads: [Load], aim: Aim, edit budget: Budget) {
  var fresh = layout_of(task.site, task.plain, loads)
  settle(task.site, edit fresh)
  budget.spend(aim.trim_moves(task.site, edit fresh, budget.share(:fresh_packing)))
  if fresh.moves <= allowed_moves(layout, aim.max_moves) { layout = fresh }
}

// Takes moves back, and spends them on closing bins, until either gains nothing. `known_bins` is
// how many the tightest known packing has.
fn trim_and_close(site: Site, edit layout: Layout, aim: Aim, known_bins: Int, edit budget: Budget) {
  loop {
    (bins, moves) = (layout.bins_in_use, layout.moves)
    may_save_a_bin = bins > known_bins and moves <= aim.max_moves
    trim_steps = if may_save_a_bin { budget.all_but(:kept_for_closing) } else { budget.left }
    budget.spend(aim.trim_moves(site, edit layout, trim_steps))
    if layout.moves == moves { return }

    budget.spend(aim.close_bins(site, edit layout, budget.share(:closing_again)))
    if layout.bins_in_use == bins { return }
  }
}

// These two return the steps that they spent.
fn Aim.close_bins(self, site: Site, edit layout: Layout, max_steps: Int) -> Int {
  close_bins(site, edit layout, @least_bins, allowed_moves(layout, @max_moves), max_steps)
}

fn Aim.trim_moves(self, site: Site, edit layout: Layout, max_steps: Int) -> Int {
  trim_moves(site, edit layout, @floor.moves_for(layout.bins_in_use), max_steps)
}
