// Packs weighted items into as few identical bins as it can, and repacks them with few moves.

pub module

import ./packer/check/packing as packings { Place, assemble, fits_nowhere, is_packing }
import ./packer/check/repacking as repackings {
  Proposal, assemble_repacking, is_pinned_packing, retired_items_are_listed,
}
import ./packer/common/catalog { Catalog, Load }
import ./packer/common/groups { Grouping, group_items }
import ./packer/common/present as presents
import ./packer/common/problem as problems
import ./packer/pack/largest_first { pack_largest_first }
import ./packer/pack/lower_bound { lower_bound }
import ./packer/pack/search { Search }
import ./packer/pack/tighten { tighten }
import ./packer/repack/improve { Task }
import ./packer/repack/plain_problem { plain_problem_and_bound }
import ./packer/repack/plan { plan }
import ./packer/repack/site { Site }
import ./packer/rules/reasons { is_first_reason }

pub type Problem = problems.Problem
pub type ProblemError = problems.ProblemError
pub type Packing = packings.Packing
pub type Bin = packings.Bin
pub type Unplaceable = packings.Unplaceable
pub type Reason = packings.Reason
pub type Verdict = packings.Verdict

pub type Present = presents.Present
pub type PresentError = presents.PresentError
pub type Repacking = repackings.Repacking
pub type NumberedBin = repackings.NumberedBin
pub type Move = repackings.Move
pub type RepackVerdict = repackings.RepackVerdict

// A step is about the work of trying one item in one bin.
pub type Steps = Int where it >= 0
pub type MoveLimit = Int where it >= 0

export const default_max_steps = 100_000_000

// Packs the problem's items into as few bins as it can. The search for a tighter packing gives up
// after about `max_steps`, and with 0 there's just the largest-first packing and the lower bound.
export fn pack(problem: Problem, max_steps: Steps = default_max_steps) -> Packing
    fails ProblemError {
  claim succeeds == problem.is_well_formed()
  claim if fails ProblemError(error) { problem.has_mistake(error) }
  claim if succeeds { result.lists_each_item_once(problem) }
  claim if succeeds { result.lists_items_in_order() }
  claim if succeeds { result.has_no_empty_bin() }
  claim if succeeds {
    every bin in result.bins { bin.is_within_capacity(problem) }
  }

  claim if succeeds {
    every bin in result.bins { bin.obeys_pairs(problem) }
  }

  claim if succeeds {
    every entry in result.unplaceable { fits_nowhere(problem, entry.item) }
  }

  claim if succeeds {
    every entry in result.unplaceable { is_first_reason(problem, entry.item, entry.reason) }
  }

  // No packing of the placeable items beats the bound, and the result is one of those packings.
  claim if succeeds {
    every bins: List<Bin> {
      if is_packing(bins, problem, result.unplaceable) { result.lower_bound <= bins.size }
    }
  }

  claim if succeeds { is_packing(result.bins, problem, result.unplaceable) }
  claim if succeeds { result.lower_bound <= result.bins.size }
  claim if succeeds {
    (result.verdict == :meets_bound) == (result.bins.size == result.lower_bound)
  }

  // If a packing that's called minimal could be beaten, then the search missed something.
  claim if succeeds and result.is_minimal() {
    (every bins: List<Bin> {
      if is_packing(bins, problem, result.unplaceable) { result.bins.size <= bins.size }
    }) or Search.run returned :impossible
  }

  claim if succeeds and result.is_minimal() {
    result.bins.size == result.lower_bound
      or any Search.run(search, _, _) returned outcome {
        outcome is :impossible and search.bin_limit == result.bins.size - 1
      }
  }

  problem.validate()
  grouping = group_items(problem)
  catalog = Catalog(problem.capacity, grouping.groups)
  bound = lower_bound(problem, grouping, catalog)
  best = tighten(catalog, pack_largest_first(catalog), bound, max_steps)

  places = place_items(problem.items.size, grouping, catalog, best.loads)
  assemble(problem, places, best.loads.size, bound, best.search_finished) catch _ {
    panic("the packer uses every bin, and keeps every capacity, pair and bound")
  }
}

// Packs the items again from where they are now. It aims for the fewest bins that `max_moves` moves
// can reach, and then for few moves. Repairs to broken bins count as moves, but are made even if
// they exceed the limit, and emptying a retired bin is one. Only the end state keeps the capacities
// and pairs, and a bin may break them while the moves are under way.
export fn repack(
  problem: Problem,
  present: Present,
  max_moves: MoveLimit? = none,
  max_steps: Steps = default_max_steps,
) -> Repacking fails ProblemError | PresentError {
  claim if succeeds {
    problem.is_well_formed() and present.is_well_formed(problem.items.size)
  }

  claim if fails ProblemError(error) { problem.has_mistake(error) }
  claim if fails PresentError(error) { present.has_mistake(problem.items.size, error) }
  claim if succeeds { result.packing().lists_each_item_once(problem) }
  claim if succeeds {
    result.packing().lists_items_in_order() and result.is_in_order()
  }

  claim if succeeds { result.packing().has_no_empty_bin() }
  claim if succeeds {
    every bin in result.packing().bins {
      bin.is_within_capacity(problem) and bin.obeys_pairs(problem)
    }
  }

  claim if succeeds {
    every entry in result.unplaceable {
      fits_nowhere(problem, entry.item) and is_first_reason(problem, entry.item, entry.reason)
    }
  }

  claim if succeeds { result.keeps_pins(present) }
  claim if succeeds { result.keeps_limit(problem, present, max_moves) }
  claim if succeeds { result.lists_each_move(present) }
  claim if succeeds { result.uses_no_retired_bin(present) }
  claim if succeeds { result.lists_moves_from_retired_bins(present) } by {
    retired_items_are_listed(result, problem, present)
  }

  // No packing that keeps the pins beats the bound, and the result is one of those packings.
  claim if succeeds {
    every bins: List<NumberedBin> {
      if is_pinned_packing(bins, problem, present, result.unplaceable) {
        result.lower_bound <= bins.size
      }
    }
  }

  claim if succeeds {
    is_pinned_packing(result.bins, problem, present, result.unplaceable)
  }

  claim if succeeds { result.lower_bound <= result.bins.size }
  claim if succeeds {
    (result.verdict == :meets_bound) == (result.bins.size == result.lower_bound)
  }

  claim if succeeds and result.is_minimal() {
    result.bins.size == result.lower_bound
      or any Search.run(search, _, _) returned outcome {
        outcome is :impossible and search.bin_limit == result.bins.size - 1
      }
  }

  problem.validate()
  starts = present.bins_by_item(problem.items.size)
  grouping = group_items(problem)
  site = Site(problem, grouping.groups, present, starts)
  (plain, bound) = plain_problem_and_bound(problem, grouping, present, starts)

  task = Task { site, plain, lower_bound: bound }
  best = plan(task, max_moves, max_steps)

  places = place_items(problem.items.size, grouping, task.site.catalog, best.loads)
  proposal = Proposal {
    places,
    numbers: best.numbers,
    search_finished: best.search_finished,
    is_held_by_limit: best.is_held_by_limit,
  }

  assemble_repacking(problem, present, proposal, bound, max_moves) catch _ {
    panic("no bin is empty or retired, and every capacity, pair, pin, limit and bound is kept")
  }
}

// Deals each kind's groups out to the bins that hold that kind.
fn place_items(
  item_count: Size,
  grouping: Grouping,
  catalog: Catalog,
  loads: [Load],
) -> List<Place> {
  claim every item, place in result {
    if place is :nowhere(reason) { grouping.unplaceable.has(Unplaceable { item, reason }) }
  }

  var places = List<Place?>.filled(item_count, none)
  for entry in grouping.unplaceable { places[entry.item] = :nowhere(entry.reason) }

  var dealt = List.filled(catalog.kinds.size, 0)
  for number, load in loads {
    for kind in load {
      group = catalog.kinds[kind].groups[dealt[kind]]
      dealt[kind] += 1
      for item in grouping.groups[group].items { places[item] = :bin(number) }
    }
  }

  places.map(place => place else panic("the packer puts every group in a bin"))
}
