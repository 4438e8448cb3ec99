// Decides where each group goes in a repacking, and which number each bin has.

import ../common/catalog { Load }
import ../pack/search { Search }
import ../pack/tighten { Best, tighten }
import ./around { pack_around_stayers }
import ./budget { Budget }
import ./improve { Task, improve }
import ./layout { Layout }
import ./matching { layout_of }
import ./repair { repair }
import ./site { Site }

const no_limit = Int.max_value()

pub data Plan {
  // The bins in use, in ascending order of the caller's numbers for them.
  numbers: List<Int>,
  loads: List<Load>,
  // Whether a search ruled out every packing with fewer bins that keeps the pins.
  search_finished: Bool,
  // Whether it found one, which took too many moves.
  is_held_by_limit: Bool,
}

// An answer so far, and the tightest packing that's known at any cost in moves.
data Draft { layout: Layout, tightest: Best }

pub fn plan(task: Task, max_moves: Int?, max_steps: Int) -> Plan {
  claim if result.search_finished {
    any Search.run(finished, _, _) returned outcome {
      outcome is :impossible and finished.bin_limit == result.numbers.size - 1
    }
  }

  draft = if task.site.origins.all(origin => origin.homes.is_empty()) {
    draft_afresh(task, max_steps)
  } else if max_moves is some(limit) and limit < task.site.origins.sum(origin => origin.placed) {
    draft_within(task, limit, max_steps)
  } else {
    draft_without_limit(task, max_steps)
  }

  numbered(task.site, draft.layout, draft.tightest)
}

// If nothing can stay where it is, every packing takes the same moves, so it's plain packing.
fn draft_afresh(task: Task, max_steps: Int) -> Draft {
  first = task.plain.first_packing(task.site)
  tightest = tighten(task.plain.catalog, first, task.lower_bound, max_steps)
  Draft { layout: layout_of(task.site, task.plain, tightest.loads), tightest }
}

// Makes the repairs, packs what has to move anyway, and then spends the rest of the limit.
fn draft_within(task: Task, max_moves: Int, max_steps: Int) -> Draft {
  var budget = Budget(max_steps)
  first = task.plain.first_packing(task.site)
  repaired = repair(task.site, budget.share(:repairs))
  budget.spend(repaired.steps)

  var layout = repaired.layout
  around_steps = budget.share(:packing_around)
  budget.spend(pack_around_stayers(task.site, edit layout, task.lower_bound, around_steps))

  tightest = improve(task, edit layout, first, max_moves, budget.left)
  Draft { layout, tightest }
}

// A limit that lets every item move is the same as none. This starts from the very answer that a
// limit of 0 gets with a share of the steps, and only improves it, which is rule 12 of NOTES.md.
fn draft_without_limit(task: Task, max_steps: Int) -> Draft {
  budget = Budget(max_steps)
  held = draft_within(task, 0, budget.share(:limit_of_zero))
  var layout = held.layout
  rest = budget.all_but(:limit_of_zero)
  tightest = improve(task, edit layout, held.tightest.loads, no_limit, rest)
  Draft { layout, tightest }
}

// Gives the added bins that are in use the lowest numbers that are neither present nor retired.
fn numbered(site: Site, layout: Layout, best: Best) -> Plan {
  taken = Set.of(site.numbers).union(site.retired)
  var bins = List<(Int, Int)>(), free = 0
  for bin, load in layout.loads {
    if load.is_empty() { continue }
    if bin < site.numbers.size {
      bins.push((site.numbers[bin], bin))
    } else {
      while taken.has(free) { free += 1 }
      bins.push((free, bin))
      free += 1
    }
  }

  bins.sort()
  Plan {
    numbers: bins.map(((number, _)) => number),
    loads: bins.map(((_, bin)) => layout.loads[bin]),
    search_finished: best.search_finished and best.loads.size == bins.size,
    is_held_by_limit: best.loads.size < bins.size,
  }
}
