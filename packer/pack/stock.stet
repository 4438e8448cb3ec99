// The groups that aren't in a closed bin yet, with an index that finds the largest one that fits.

import ../common/catalog { Catalog, weight_of }
import ../common/min_tree { MinTree, vacant }
import ../common/open_bin { OpenBin }

pub type Stock {
  // How many groups of each kind are left.
  pub readonly counts: List<Int>,
  // Has a leaf for each kind, in order, with its sizes if it's in stock.
  smallest: MinTree,
  // The work that lookups have done so far.
  pub readonly steps: Int = 0,
}

// Returns a stock that has all of the catalog's groups.
pub fn Stock.new(catalog: Catalog) -> Stock {
  var stock = Stock {
    counts: catalog.kinds.map(kind => kind.groups.size),
    smallest: MinTree(catalog.kinds.size, catalog.capacity.size),
  }

  for kind in 0..catalog.kinds.size { stock.update_index(catalog, kind) }
  stock
}

pub fn Stock.remove(edit self, catalog: Catalog, load: [Int]) {
  for kind in load {
    @counts[kind] -= 1
    if @counts[kind] == 0 { @update_index(catalog, kind) }
  }
}

pub fn Stock.put_back(edit self, catalog: Catalog, load: [Int]) {
  for kind in load {
    @counts[kind] += 1
    if @counts[kind] == 1 { @update_index(catalog, kind) }
  }
}

// Returns the first kind, starting at `from`, that has another group that the bin would accept.
pub fn Stock.first_fit(edit self, catalog: Catalog, bin: OpenBin, from: Int) -> Int? {
  @first_fit_in(catalog, bin, bin.spare, from)
}

// The same, supposing that the bin had this much room.
pub fn Stock.first_fit_in(
  edit self,
  catalog: Catalog,
  bin: OpenBin,
  room: [Int],
  from: Int,
) -> Int? {
  if from >= @counts.size { return none }

  // The tree is a poor guide when groups are large in different measures, so skip the heavy ones.
  limit = weight_of(room, catalog.capacity)
  var start = from
  if catalog.kinds[from].weight > limit {
    start += catalog.kinds[from..].partition_point(kind => kind.weight > limit)
    if start == @counts.size { return none }
  }

  // The spare leaves after the last kind pass for kinds if the room is the largest Int.
  found = try @smallest.first_within(@smallest.first_leaf + start, room, edit @steps, kind => {
    kind >= @counts.size or (@counts[kind] > bin.held[kind] and not bin.conflicts_with(kind))
  })

  if found < @counts.size { found } else { none }
}

// Adds the largest group that the bin accepts, starting at kind `from`, until there are no more.
pub fn Stock.fill(edit self, catalog: Catalog, edit bin: OpenBin, from: Int) {
  var kind = from
  loop {
    kind = @first_fit(catalog, bin, kind) else return
    bin.add(catalog, kind)
  }
}

fn Stock.update_index(edit self, catalog: Catalog, kind: Int) {
  for measure, size in catalog.kinds[kind].sizes {
    @smallest.set(kind, measure, if @counts[kind] > 0 { size } else { vacant })
  }
}
