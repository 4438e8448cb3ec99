// What it takes to put whole groups in bins, which is all that the bounds need to know about a
// packing. Only claims use this module.

part assignment_proofs

import ../check/packing { Bin, is_packing }
import ../common/groups { Group, Grouping, are_separate }
import ../common/problem { Problem }
import ./reasons { group_is_distinct, group_stays_together, subset_is_no_larger, total_size }

// A bin for each group, of this many bins.
pub spec data Assignment { bin_of: List<Int>, bin_count: Int }

// Whether it has a bin for each of these groups, and keeps the capacities and conflicts.
pub spec fn Assignment.is_valid(self, capacity: [Int], groups: [Group]) -> Bool {
  @bin_of.size == groups.size
    and @bin_count >= 0
    and (every bin in @bin_of { 0 <= bin < @bin_count })
    and (every group in groups {
      every size in group.sizes { size >= 0 }
    })
    and (every number, group in groups {
      every other in group.conflicts {
        0 <= other < groups.size and @bin_of[other] != @bin_of[number]
      }
    })
    and every bin in 0..@bin_count {
      every measure, limit in capacity { @load(groups, bin, measure) <= limit }
    }
}

// `pins` has the bin that each group is pinned in, if any. An assignment's bins have no numbers, so
// this says that two pinned groups share a bin exactly when they're pinned in the same one.
pub spec fn Assignment.keeps_pins(self, pins: [Int?]) -> Bool {
  every one, pin in pins {
    every other in 0..pins.size {
      if pin is not none and pins[other] is not none {
        (@bin_of.get(one) == @bin_of.get(other)) == (pin == pins[other])
      }
    }
  }
}

// The total size of the bin's groups in one measure.
pub spec fn Assignment.load(self, groups: [Group], bin: Int, measure: Int) -> Int {
  range_list(0, groups.size).sum(number => {
    if @bin_of.get(number) == bin { size_at(groups, number, measure) } else { 0 }
  })
}

pub spec fn size_at(groups: [Group], number: Int, measure: Int) -> Int {
  if 0 <= number < groups.size { groups[number].sizes.get(measure) else 0 } else { 0 }
}

// Where these bins of items have each group.
pub spec fn assignment_in(bins: [Bin], groups: [Group]) -> Assignment {
  Assignment { bin_of: groups.map(group => home_of(group, bins)), bin_count: bins.size }
}

// The number of the first bin that has the group's first item, or -1.
pub spec fn home_of(group: Group, bins: [Bin]) -> Int {
  first = group.items.first() else return -1
  bins.find_where(bin => bin.items.has(first)) else -1
}
