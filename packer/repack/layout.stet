// An answer that's being worked on: the bin that each group is in, if it has one yet.
//
// The first bins are the site's present ones, and any later ones are added. Whatever is in a bin
// always keeps the capacities and pairs.

import ../common/catalog { Load }
import ../common/open_bin { fits }
import ./site { Site }

pub type Layout {
  pub readonly bin_of: List<Int?>,
  pub readonly loads: List<Load>,
  pub readonly spare: List<List<Int>>,
  // Where each group is in its bin's load.
  positions: List<Int>,
  pub readonly bins_in_use: Int = 0,
  // A group that's in no bin counts as having left its homes.
  pub readonly moves: Int,
}

// Returns a layout that has just the pinned groups.
pub fn Layout.new(site: Site) -> Layout {
  var layout = Layout {
    bin_of: List<Int?>.filled(site.origins.size, none),
    loads: List<Load>.filled(site.numbers.size, []),
    spare: List.filled(site.numbers.size, site.catalog.capacity),
    positions: List.filled(site.origins.size, 0),
    moves: site.origins.sum(origin => origin.placed),
  }

  for group, origin in site.origins {
    if origin.pin is some(bin) { layout.put(site, group, bin) }
  }

  layout
}

// Adds an empty bin, and returns its number.
pub fn Layout.add_bin(edit self, site: Site) -> Int {
  @loads.push([])
  @spare.push(site.catalog.capacity)
  @loads.size - 1
}

// Whether the group, which is elsewhere, could join what's in this bin.
pub fn Layout.accepts(self, site: Site, group: Int, bin: Int) -> Bool {
  kind = site.catalog.kinds[group]
  if not fits(kind.sizes, @spare[bin]) { return false }

  // Either list may have most of the groups, so go through the shorter.
  if kind.conflicts.size <= @loads[bin].size {
    not kind.conflicts.any(other => @bin_of[other] == bin)
  } else {
    not @loads[bin].any(other => site.catalog.are_apart(group, other))
  }
}

// Moves the group from wherever it is. The caller has to know that the bin accepts it.
pub fn Layout.put(edit self, site: Site, group: Int, bin: Int) {
  @lift(site, group)
  if @loads[bin].is_empty() { @bins_in_use += 1 }
  @bin_of[group] = bin
  @positions[group] = @loads[bin].size
  @loads[bin].push(group)
  for measure, size in site.catalog.kinds[group].sizes { @spare[bin][measure] -= size }
  @moves -= site.items_at_home(group, bin)
}

// Takes the group out of its bin, if it's in one.
pub fn Layout.lift(edit self, site: Site, group: Int) {
  bin = @bin_of[group].take() else return
  at = @positions[group]
  _ = @loads[bin].swap_remove(at)
  if @loads[bin].get(at) is some(last) { @positions[last] = at }
  if @loads[bin].is_empty() { @bins_in_use -= 1 }
  for measure, size in site.catalog.kinds[group].sizes { @spare[bin][measure] += size }
  @moves += site.items_at_home(group, bin)
}

// How many of the group's items are still in their present bin.
pub fn Layout.items_staying(self, site: Site, group: Int) -> Int {
  bin = @bin_of[group] else return 0
  site.items_at_home(group, bin)
}

// Whether there would be fewer moves if the group were in this bin.
pub fn Layout.gains_by_going(self, site: Site, group: Int, bin: Int) -> Bool {
  site.items_at_home(group, bin) > @items_staying(site, group)
}
