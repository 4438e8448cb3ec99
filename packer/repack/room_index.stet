// The bins that may take more groups, with an index that finds the first that accepts one.

import ../common/catalog { weight_of }
import ../common/min_tree { MinTree, root }
import ./layout { Layout }
import ./site { Site }

pub type RoomIndex {
  pub readonly bins: Set<Int> = Set(),
  // Has a leaf for each bin. The tree keeps the least numbers, so a leaf has its room negated.
  tree: MinTree,
  bin_at: List<Int>,
  leaf_of: List<Int>,
  // The work that it has done so far.
  pub readonly steps: Int = 0,
}

// Returns an index of the bins that are in use. Those that are fullest now will always come first.
pub fn RoomIndex.new(site: Site, layout: Layout) -> RoomIndex {
  capacity = site.catalog.capacity
  rooms = layout.spare.map(spare => weight_of(spare, capacity))
  bin_at = List.filled_by(rooms.size, bin => bin).sorted_by(bin => rooms[bin])
  var leaf_of = List.filled(rooms.size, 0)
  for leaf, bin in bin_at { leaf_of[bin] = leaf }

  var index = RoomIndex { tree: MinTree(rooms.size, capacity.size), bin_at, leaf_of }
  for bin, load in layout.loads {
    if not load.is_empty() { index.put(layout, bin) }
  }

  index
}

// Adds the bin, or brings its room up to date.
pub fn RoomIndex.put(edit self, layout: Layout, bin: Int) {
  @steps += 1
  @bins.add(bin)
  for measure, room in layout.spare[bin] { @tree.set(@leaf_of[bin], measure, -room) }
}

pub fn RoomIndex.remove(edit self, bin: Int) {
  @steps += 1
  @bins.swap_remove(bin)
  @tree.vacate(@leaf_of[bin])
}

pub fn RoomIndex.first_fit(edit self, site: Site, layout: Layout, group: Int) -> Int? {
  kind = site.catalog.kinds[group]
  negated = kind.sizes.map(size => -size)
  var conflict_steps = 0
  found = @tree.first_within(root, negated, edit @steps, leaf => {
    bin = @bin_at[leaf]
    conflict_steps += min(kind.conflicts.size, layout.loads[bin].size)
    layout.accepts(site, group, bin)
  })

  @steps += conflict_steps
  found.map(leaf => @bin_at[leaf])
}
