// The first answer, which only moves what no longer fits where it is.

import ../common/catalog { weight_of }
import ../pack/largest_first { pack_largest_first }
import ./evictions { evict_fewer, evict_most_opposed }
import ./layout { Layout }
import ./settle { settle }
import ./site { Site }

pub data Repair { layout: Layout, steps: Int }

// Returns a layout in which no group that left its homes would fit back beside those that stayed.
// So nothing leaves a bin that isn't broken, and it's an answer whatever the limit on moves.
pub fn repair(site: Site, max_steps: Int = 0) -> Repair {
  var layout = Layout(site)
  send_home(site, edit layout)
  steps = evict_fewer(site, edit layout, max_steps)
  settle(site, edit layout, may_reopen: true)
  place_the_rest(site, edit layout)
  Repair { layout, steps }
}

// Makes the same true of any layout. It either stays as it is, or ends with fewer moves.
pub fn keep_only_repairs(site: Site, edit layout: Layout) {
  var stayers = Layout(site)
  for group, found in layout.bin_of {
    if found is some(bin) and site.items_at_home(group, bin) > 0 { stayers.put(site, group, bin) }
  }

  send_home(site, edit stayers)
  if stayers.moves < layout.moves {
    place_the_rest(site, edit stayers)
    layout = stayers
  }
}

// Puts as many groups at home as it can without a search, in a layout that has no others.
fn send_home(site: Site, edit layout: Layout) {
  // Keeping the lightest groups is usually best, and gives the next step a choice to beat.
  settle(site, edit layout, may_reopen: true)

  // But a few light groups may keep out many that are apart from them. The promise about two sets,
  // rule 11 of NOTES.md, rests on this step, so it has to run even with no steps to spend.
  evict_most_opposed(site, edit layout)

  // That passes over split groups, and may have made room for one. Rule 10 needs it to go back.
  settle(site, edit layout, may_reopen: true)
}

// Fills the fullest bins first, which leaves the emptiest easy to close. Added bins come last.
fn place_the_rest(site: Site, edit layout: Layout) {
  var bins = List.filled_by(site.numbers.size, bin => bin)
  bins.sort_by(bin => {
    (layout.loads[bin].is_empty(), weight_of(layout.spare[bin], site.catalog.capacity))
  })

  for at, load in pack_largest_first(site.catalog, bins.map(bin => layout.loads[bin])) {
    bin = bins.get(at) else layout.add_bin(site)
    for group in load { layout.put(site, group, bin) }
  }
}
