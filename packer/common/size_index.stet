// The groups that are left, with an index that lists those that fit in some room, largest first.
//
// The search's Stock keeps kinds in order of weight, so a lookup can start at any kind, but may
// have to try them all. That's too slow for work that no budget limits. This is a k-d tree, which
// keeps kinds of similar sizes together, so those that don't fit are ruled out many at a time.

import ./catalog { Catalog }
import ./halving { halving_measures }
import ./min_tree { MinTree, vacant }
import ./open_bin { fits }

pub type SizeIndex {
  // How many groups of each kind are left.
  pub readonly counts: List<Int>,
  // While a kind has groups left, its leaf has its number and then its sizes.
  tree: MinTree,
  leaf_of: List<Int>,
  // The parts of the tree that the current pass hasn't reached.
  unvisited: Heap<Branch> = Heap(),
}

data Branch { first_kind: Int, node: Int }

fn comes_before(a: Branch, b: Branch) -> Bool { a.first_kind < b.first_kind }

// Returns an index that has all of the catalog's groups.
pub fn SizeIndex.new(catalog: Catalog) -> SizeIndex {
  var index = SizeIndex {
    counts: catalog.kinds.map(kind => kind.groups.size),
    tree: MinTree(catalog.kinds.size, 1 + catalog.capacity.size),
    leaf_of: List.filled(catalog.kinds.size, 0),
  }

  for leaf, kind in leaf_order(catalog, index.tree.first_leaf) {
    index.leaf_of[kind] = leaf
    index.tree.set(leaf, 0, kind)
    for measure, size in catalog.kinds[kind].sizes { index.tree.set(leaf, 1 + measure, size) }
  }

  index
}

// Each node's kinds are sorted by one measure, and then divided between its children.
fn leaf_order(catalog: Catalog, leaves: Int) -> List<Int> {
  var order = List.filled_by(catalog.kinds.size, kind => kind), width = leaves
  for measure in halving_measures(catalog.capacity, catalog.kinds.map(kind => kind.sizes[..])) {
    if width <= 2 { break }

    sizes = catalog.kinds.map(kind => kind.sizes[measure])
    for start in 0..order.size by width {
      order[start..min(start + width, order.size)].sort_by_int(kind => -sizes[kind])
    }

    width /= 2
  }

  order
}

pub fn SizeIndex.is_empty(self) -> Bool { @tree.row(1)[0] == vacant }

// During a pass, only a kind that it has already listed may be removed.
pub fn SizeIndex.remove(edit self, kind: Int, count: Int) {
  @counts[kind] -= count
  if @counts[kind] == 0 { @tree.vacate(@leaf_of[kind]) }
}

pub fn SizeIndex.remove_kind(edit self, kind: Int) { @remove(kind, @counts[kind]) }

// Makes `next_fit` start again from the largest kind.
pub fn SizeIndex.start_pass(edit self) {
  @unvisited.clear()
  @unvisited.push(Branch { first_kind: @tree.row(1)[0], node: 1 }, comes_before)
}

// Returns the next kind that fits in this room, which mustn't grow during a pass.
pub fn SizeIndex.next_fit(edit self, room: [Int]) -> Int? {
  while @unvisited.pop(comes_before) is some(branch) {
    // Go down toward the branch's first kind, and leave the rest of the branch for later.
    var node = branch.node
    while @may_fit(node, room) {
      if node >= @tree.first_leaf { return branch.first_kind }

      node = 2 * node + Int(@tree.row(2 * node)[0] != branch.first_kind)
      sibling = node ^ 1
      if @may_fit(sibling, room) {
        @unvisited.push(Branch { first_kind: @tree.row(sibling)[0], node: sibling }, comes_before)
      }
    }
  }

  none
}

inline fn SizeIndex.may_fit(self, node: Int, room: [Int]) -> Bool {
  row = @tree.row(node)
  row[0] != vacant and fits(row[1..], room)
}
