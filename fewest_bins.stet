// Packs weighted items into as few identical bins as it can.

pub module

import ./packer/catalog { Catalog, Load }
import ./packer/groups { Grouping, group_items }
import ./packer/largest_first { pack_largest_first }
import ./packer/packing as packings { Place, assemble }
import ./packer/problem as problems

pub type Problem = problems.Problem
pub type ProblemError = problems.ProblemError
pub type Packing = packings.Packing
pub type Bin = packings.Bin
pub type Unplaceable = packings.Unplaceable
pub type Reason = packings.Reason

// Packs the problem's items into as few bins as it can.
export fn pack(problem: Problem) -> Packing fails ProblemError {
  claim succeeds == problem.is_well_formed()
  claim if succeeds { result.lists_each_item_once(problem) }
  claim if succeeds {
    every bin in result.bins { bin.is_within_capacity(problem) }
  }

  claim if succeeds {
    every bin in result.bins { bin.obeys_pairs(problem) }
  }

  problem.validate()
  grouping = group_items(problem)
  catalog = Catalog(problem.capacity, grouping.groups)
  loads = pack_largest_first(catalog)

  places = place_items(problem.items.size, grouping, catalog, loads)
  assemble(problem, places, loads.size) catch _ {
    panic("the packer keeps every capacity and pair")
  }
}

// Deals each kind's groups out to the bins that hold that kind.
fn place_items(
  item_count: Size,
  grouping: Grouping,
  catalog: Catalog,
  loads: [Load],
) -> List<Place> {
  var places = List<Place?>.filled(item_count, none)
  for entry in grouping.unplaceable { places[entry.item] = :nowhere(entry.reason) }

  var dealt = List.filled(catalog.kinds.size, 0)
  for number, load in loads {
    for kind in load {
      group = catalog.kinds[kind].groups[dealt[kind]]
      dealt[kind] += 1
      for item in grouping.groups[group].items { places[item] = :bin(number) }
    }
  }

  places.map(place => place else panic("the packer puts every group in a bin"))
}
