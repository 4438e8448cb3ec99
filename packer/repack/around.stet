// Packs the groups that are new or have to move anyway around those that stay, which takes no more
// moves. Plain packing's search does that better than small changes do, so it's given the problem
// in which all that stays is pinned.

import ../common/catalog { Catalog }
import ../common/groups { Group }
import ../pack/tighten { tighten }
import ./layout { Layout }
import ./matching { layout_of, loads_of }
import ./pinned { Pinned }
import ./settle { settle }
import ./site { Site }

// Looks for a layout with fewer bins, down to `goal`. Returns the steps that it spent.
pub fn pack_around_stayers(site: Site, edit layout: Layout, goal: Int, max_steps: Int) -> Int {
  held_bins = layout.loads.count(load => load.any(group => layout.items_staying(site, group) > 0))
  least_bins = max(goal, held_bins)
  if layout.bins_in_use <= least_bins or max_steps <= 0 { return 0 }

  var held = copy site
  for group, edit origin in held.origins {
    if layout.items_staying(site, group) > 0 { origin.pin = layout.bin_of[group] }
  }

  groups = joined_by_pin(held)
  catalog = Catalog(site.catalog.capacity + [1], groups)
  pinned = Pinned { groups, catalog, lower_bound: least_bins, has_pins: true }
  best = tighten(catalog, loads_of(held, pinned, layout), least_bins, max_steps)
  if best.loads.size < layout.bins_in_use {
    layout = layout_of(held, pinned, best.loads)
    settle(site, edit layout)
  }

  best.steps
}

// Joins the groups that are pinned in each bin into one, which fills an extra measure.
fn joined_by_pin(site: Site) -> List<Group> {
  var groups = List<Group>(), number_of = List<Int>(), number_in_bin = Map<Int, Int>()
  for group, origin in site.origins {
    number = if origin.pin is some(bin) {
      number_in_bin.get_or_insert(bin, groups.size)
    } else {
      groups.size
    }

    if number == groups.size {
      sizes = List.filled(site.catalog.capacity.size, 0) + [Int(origin.pin is not none)]
      groups.push(Group { items: [], sizes })
    }

    for measure, size in site.catalog.kinds[group].sizes { groups[number].sizes[measure] += size }
    number_of.push(number)
  }

  for item, found in site.group_of {
    if found is some(group) { groups[number_of[group]].items.push(item) }
  }

  for group, kind in site.catalog.kinds {
    groups[number_of[group]].conflicts.extend(kind.conflicts.map(other => number_of[other]))
  }

  for edit group in groups {
    group.conflicts.sort()
    group.conflicts.dedup()
  }

  groups
}
