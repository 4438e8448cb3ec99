// Turns pins into pairs and sizes, so that plain packing's bounds and search keep them too.
//
// Bins are alike but for their numbers, so pins only say which items share a bin and which don't.
// The items that are pinned in one bin are marked together. Marking the others apart could take a
// pair for every two bins, so instead there's one more measure, which each bin's first pin fills.

import ./catalog { Catalog, Load }
import ./clique_bound { find_clique }
import ./groups { Group, Grouping, group_items }
import ./largest_first { pack_largest_first }
import ./lower_bound { lower_bound }
import ./problem { Problem }

// The problem with its pins, in the form that the search takes. With no pins, it's just the
// problem.
pub data Pinned { groups: List<Group>, catalog: Catalog, lower_bound: Int, has_pins: Bool = false }

// `starts` has each item's present bin. The pins have to be ones that can be kept.
pub fn Pinned.new(problem: Problem, grouping: Grouping, pinned: [Int], starts: [Int?]) -> Pinned {
  proved require problem.is_well_formed() and grouping.is_grouping_of(problem)
  proved require every item in pinned { problem.has_item(item) }

  plain = with_bound(problem, grouping)
  if pinned.is_empty() { return plain }

  tied = with_pins(problem, pinned, starts)
  tied_grouping = group_items(tied)
  if tied_grouping.unplaceable != grouping.unplaceable { panic("the pins can be kept") }

  // The bounds are found greedily, so joining groups can lower them.
  held = with_bound(tied, tied_grouping)
  Pinned { ..held, lower_bound: max(held.lower_bound, plain.lower_bound), has_pins: true }
}

// Each bin's pins are placed before all else. Left in the index of sizes, they'd come first in
// every part of it, and each bin would have to rule them all out again.
pub fn Pinned.first_packing(self) -> List<Load> {
  var started = List<Load>()
  for number, kind in @catalog.kinds {
    if @has_pins and kind.sizes.last() == 1 { started.grow_by(kind.groups.size, [number]) }
  }

  pack_largest_first(@catalog, started)
}

fn with_bound(problem: Problem, grouping: Grouping) -> Pinned {
  proved require problem.is_well_formed() and grouping.is_grouping_of(problem)

  catalog = Catalog(problem.capacity, grouping.groups)
  bound = lower_bound(problem, grouping, find_clique(catalog)) catch _ {
    panic("no two groups in the clique that's found can share a bin")
  }

  Pinned { groups: grouping.groups, catalog, lower_bound: bound }
}

fn with_pins(problem: Problem, pinned: [Int], starts: [Int?]) -> Problem {
  proved require problem.is_well_formed() and every item in pinned { problem.has_item(item) }
  claim result.is_well_formed()

  var first_in = Map<Int?, Int>(), ties = List<(Int, Int)>()
  for item in pinned {
    invariant every _, first in first_in { pinned.has(first) }
    invariant every tie in ties { pinned.has(tie.0) and pinned.has(tie.1) }

    ties.push((first_in.get_or_insert(starts[item], item), item))
  }

  Problem {
    capacity: problem.capacity + [1],
    items: List.filled_by(problem.items.size, item => {
      problem.items[item] + [Int(first_in.get(starts[item]) == item)]
    }),
    together: problem.together + ties,
    apart: problem.apart,
  }
}
