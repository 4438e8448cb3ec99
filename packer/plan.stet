// Decides where each group goes in a repacking, and which number each bin has.

import ./catalog { Load }
import ./layout { Layout }
import ./repair { repair }
import ./site { Site }

pub data Plan {
  // The bins in use, in ascending order of the caller's numbers for them.
  numbers: List<Int>,
  loads: List<Load>,
}

pub fn plan(site: Site) -> Plan { numbered(site, repair(site)) }

// Gives the added bins that are in use the lowest numbers that no present bin has.
fn numbered(site: Site, layout: Layout) -> Plan {
  taken = Set.of(site.numbers)
  var bins = List<(Int, Int)>(), free = 0
  for bin, load in layout.loads {
    if load.is_empty() { continue }
    if bin < site.numbers.size {
      bins.push((site.numbers[bin], bin))
    } else {
      while taken.has(free) { free += 1 }
      bins.push((free, bin))
      free += 1
    }
  }

  bins.sort()
  Plan {
    numbers: bins.map(((number, _)) => number),
    loads: bins.map(((_, bin)) => layout.loads[bin]),
  }
}
