// Turns pins into pairs and sizes, so that plain packing's bounds and search keep them too.
//
// Bins are alike but for their numbers, so pins only say which items share a bin and which don't.
// The items that are pinned in one bin are marked together. Marking the others apart could take a
// pair for every two bins, so instead there's one more measure, which each bin's first pin fills.

part pinned_proofs

import ../check/packing { Bin, Unplaceable, is_packing, size_of }
import ../check/repacking { NumberedBin, is_pinned_packing, unnumbered }
import ../common/catalog { Catalog, Load }
import ../common/groups { Group, Grouping, group_items }
import ../common/present { Present }
import ../common/problem { Problem }
import ../pack/largest_first { pack_largest_first }
import ../pack/lower_bound { lower_bound }

// The problem with its pins, in the form that the search takes. With none, it's unchanged.
pub data Pinned { groups: List<Group>, catalog: Catalog, lower_bound: Int, has_pins: Bool = false }

// `starts` has each item's present bin. The pins have to be ones that can be kept.
pub fn Pinned.new(
  problem: Problem,
  grouping: Grouping,
  present: Present,
  starts: [Int?],
) -> Pinned {
  proved require problem.is_well_formed() and grouping.is_grouping_of(problem)
  proved require present.is_well_formed(problem.items.size)
  proved require starts.size == problem.items.size and present.has_starts(starts)

  claim every bins: List<NumberedBin> {
    if is_pinned_packing(bins, problem, present, grouping.unplaceable) {
      result.lower_bound <= bins.size
    }
  }

  plain = with_bound(problem, grouping)
  if present.pinned.is_empty() { return plain }

  tied = with_pins(problem, present, starts)
  tied_grouping = group_items(tied)
  if tied_grouping.unplaceable != grouping.unplaceable { panic("the pins can be kept") }

  // The bounds are found greedily, so joining groups can lower them.
  held = with_bound(tied, tied_grouping)
  prove every bins: List<NumberedBin> {
    if is_pinned_packing(bins, problem, present, grouping.unplaceable) {
      held.lower_bound <= bins.size
    }
  } by {
    packing_packs_the_tied(tied, problem, present, bins, grouping.unplaceable)
  }

  Pinned { ..held, lower_bound: max(held.lower_bound, plain.lower_bound), has_pins: true }
}

// Each bin's pins are placed before all else. Left in the index of sizes, they'd come first in
// every part of it, and each bin would have to rule them all out again.
pub fn Pinned.first_packing(self) -> List<Load> {
  var started = List<Load>()
  for number, kind in @catalog.kinds {
    if @has_pins and kind.sizes.last() == 1 { started.grow_by(kind.groups.size, [number]) }
  }

  pack_largest_first(@catalog, started)
}

fn with_bound(problem: Problem, grouping: Grouping) -> Pinned {
  proved require problem.is_well_formed() and grouping.is_grouping_of(problem)

  claim every bins: List<Bin> {
    if is_packing(bins, problem, grouping.unplaceable) { result.lower_bound <= bins.size }
  }

  catalog = Catalog(problem.capacity, grouping.groups)
  bound = lower_bound(problem, grouping, catalog)
  Pinned { groups: grouping.groups, catalog, lower_bound: bound }
}

fn with_pins(problem: Problem, present: Present, starts: [Int?]) -> Problem {
  proved require problem.is_well_formed() and present.is_well_formed(problem.items.size)
  proved require starts.size == problem.items.size and present.has_starts(starts)
  claim result.is_well_formed() and ties_pins(result, problem, present)

  var first_in = Map<Int?, Int>(), ties = List<(Int, Int)>()
  for item in present.pinned {
    invariant every bin, first in first_in { present.pinned.has(first) and starts[first] == bin }
    invariant every tie in ties { are_pinned_together(present, tie.0, tie.1) }

    ties.push((first_in.get_or_insert(starts[item], item), item))
  }

  Problem {
    capacity: problem.capacity + [1],
    items: List.filled_by(problem.items.size, item => {
      problem.items[item] + [Int(first_in.get(starts[item]) == item)]
    }),
    together: problem.together + ties,
    apart: problem.apart,
  }
}
