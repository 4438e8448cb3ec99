// A repacking in the form that plain packing's search takes, which knows nothing about moves or the
// numbers of bins. If there are pins, its groups are those that `join_pins` makes.

part plain_problem_proofs

import ../check/repacking { NumberedBin, is_pinned_packing, unnumbered }
import ../common/catalog { Catalog, Load }
import ../common/groups { Group, Grouping }
import ../common/present { Present }
import ../common/problem { Problem }
import ../pack/largest_first { pack_largest_first }
import ../pack/lower_bound { bound_for_groups, lower_bound }
import ../rules/assignment { assignment_in, home_of, packing_assigns_the_groups }
import ../rules/reasons { group_stays_together }
import ./pins { join_pins }
import ./site { Site }

// `first_items` has each group's lowest item.
pub type PlainProblem { pub readonly catalog: Catalog, first_items: List<Int> }

pub fn PlainProblem.new(capacity: [Int], groups: [Group]) -> PlainProblem {
  PlainProblem {
    catalog: Catalog(capacity, groups),
    first_items: groups.map(group => group.items.min() else panic("a group has an item")),
  }
}

// Returns the site's number for one of the groups. For a joined group, one member stands for all.
pub fn PlainProblem.site_group(self, site: Site, group: Int) -> Int {
  site.group_of[@first_items[group]] else panic("a group's items are placeable")
}

// Each bin's pins are placed before all else. Left in the index of sizes, they'd come first in
// every part of it, and each bin would have to rule them all out again.
pub fn PlainProblem.first_packing(self, site: Site) -> List<Load> {
  var started = List<Load>()
  for number, kind in @catalog.kinds {
    is_pinned = site.origins[@site_group(site, kind.groups[0])].pin is not none
    if is_pinned { started.grow_by(kind.groups.size, [number]) }
  }

  pack_largest_first(@catalog, started)
}

// Returns the caller's problem in this form, and a lower bound for the packings that keep the pins.
// `starts` has each item's present bin. The pins have to be ones that can be kept.
pub fn plain_problem_and_bound(
  problem: Problem,
  grouping: Grouping,
  present: Present,
  starts: [Int?],
) -> (PlainProblem, Int) {
  proved require problem.is_well_formed() and grouping.is_grouping_of(problem)
  proved require present.is_well_formed(problem.items.size)
  proved require starts.size == problem.items.size and present.has_starts(starts)

  claim every bins: List<NumberedBin> {
    if is_pinned_packing(bins, problem, present, grouping.unplaceable) { result.1 <= bins.size }
  }

  unpinned = PlainProblem(problem.capacity, grouping.groups)
  unpinned_bound = lower_bound(problem, grouping, unpinned.catalog)
  if present.pinned.is_empty() { return (unpinned, unpinned_bound) }

  pins = pins_of(grouping.groups, present, starts)
  joined = join_pins(problem.capacity, grouping.groups, pins)
  pinned = PlainProblem(joined.capacity, joined.groups)
  bound = bound_for_groups(joined.capacity, joined.groups, pinned.catalog)
  prove every bins: List<NumberedBin> {
    if is_pinned_packing(bins, problem, present, grouping.unplaceable) { bound <= bins.size }
  } by {
    packing_assigns_the_groups(problem, grouping, unnumbered(bins))
    packing_keeps_the_pins(problem, grouping, present, pins, bins)
  }

  // The bounds are found greedily, so joining groups can lower them.
  (pinned, max(bound, unpinned_bound))
}

// Returns the caller's number for the bin that each group is pinned in.
fn pins_of(groups: [Group], present: Present, starts: [Int?]) -> List<Int?> {
  proved require present.has_starts(starts)
  claim are_pins_of(result, groups, present)

  pinned = Set.of(present.pinned)
  var pins = List<Int?>()
  for group in groups {
    found = group.items.first_where(item => pinned.has(item))
    pins.push(if found is some(item) { starts[item] } else { none })
  }

  pins
}
