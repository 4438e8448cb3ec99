// The bin that's being filled. Groups come out in the reverse of the order that they went in.

import ./catalog { Catalog, Load }

// Counting this many conflicts takes about as long as trying a group in a bin.
const conflicts_per_step = 8

pub type OpenBin {
  pub readonly load: Load,
  pub readonly spare: List<Int>,
  // For each kind, how many of its groups are in the bin.
  pub readonly held: List<Int>,
  // For each kind, how many of the kinds in the bin conflict with it.
  objections: List<Int>,
  // The work that adding and removing groups has done so far.
  pub readonly steps: Int = 0,
}

pub fn OpenBin.new(catalog: Catalog) -> OpenBin {
  zeros = List.filled(catalog.kinds.size, 0)
  OpenBin { load: [], spare: catalog.capacity, held: zeros, objections: zeros }
}

pub fn OpenBin.conflicts_with(self, kind: Int) -> Bool { @objections[kind] > 0 }

// The caller has to know that the group fits.
pub fn OpenBin.add(edit self, catalog: Catalog, kind: Int) {
  @steps += 1 + catalog.kinds[kind].conflicts.size / conflicts_per_step
  @load.push(kind)
  for measure, size in catalog.kinds[kind].sizes { @spare[measure] -= size }
  @held[kind] += 1
  if @held[kind] == 1 {
    for other in catalog.kinds[kind].conflicts { @objections[other] += 1 }
  }
}

pub fn OpenBin.add_all(edit self, catalog: Catalog, load: [Int]) {
  for kind in load { @add(catalog, kind) }
}

// Takes out the last group that was added, and returns its kind.
pub fn OpenBin.remove_last(edit self, catalog: Catalog) -> Int {
  kind = @load.pop() else panic("the bin has a group to remove")
  for measure, size in catalog.kinds[kind].sizes { @spare[measure] += size }
  @held[kind] -= 1
  if @held[kind] == 0 {
    for other in catalog.kinds[kind].conflicts { @objections[other] -= 1 }
  }

  kind
}

pub fn OpenBin.clear(edit self, catalog: Catalog) {
  while not @load.is_empty() { _ = @remove_last(catalog) }
}

pub inline fn fits(sizes: [Int], room: [Int]) -> Bool {
  for measure, size in sizes {
    if size > room[measure] { return false }
  }

  true
}
