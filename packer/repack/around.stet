// Packs the groups that are new or have to move anyway around those that stay, which takes no more
// moves. Plain packing's search does that better than small changes do, so it's given the problem
// in which all that stays is pinned.

import ../pack/tighten { tighten }
import ./layout { Layout }
import ./matching { layout_of, loads_of }
import ./pins { join_pins }
import ./plain_problem { PlainProblem }
import ./settle { settle }
import ./site { Site }

// Looks for a layout with fewer bins, down to `goal`. Returns the steps that it spent.
pub fn pack_around_stayers(site: Site, edit layout: Layout, goal: Int, max_steps: Int) -> Int {
  held_bins = layout.loads.count(load => load.any(group => layout.items_staying(site, group) > 0))
  least_bins = max(goal, held_bins)
  if layout.bins_in_use <= least_bins or max_steps <= 0 { return 0 }

  pins = List.filled_by(site.origins.size, group => {
    if layout.items_staying(site, group) > 0 { layout.bin_of[group] } else { none }
  })

  joined = join_pins(site.catalog.capacity, site.groups(), pins)
  plain = PlainProblem(joined.capacity, joined.groups)
  best = tighten(plain.catalog, loads_of(site, plain, layout), least_bins, max_steps)
  if best.loads.size < layout.bins_in_use {
    var held = copy site
    for group, edit origin in held.origins { origin.pin = pins[group] }
    layout = layout_of(held, plain, best.loads)
    settle(site, edit layout)
  }

  best.steps
}
