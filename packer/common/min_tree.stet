// A binary tree with a row of numbers at each leaf. Each other node has the least of its children's
// numbers in each column. The root is node 1, and node n has the children 2n and 2n + 1.

import ./open_bin { fits }

pub const root = 1

// What a leaf has until it's set.
pub const vacant = Int.max_value()

pub type MinTree { pub readonly first_leaf: Int, columns: Int, cells: List<Int> }

pub fn MinTree.new(leaves: Int, columns: Int) -> MinTree {
  var first_leaf = 1
  while first_leaf < leaves { first_leaf *= 2 }
  MinTree { first_leaf, columns, cells: List.filled(2 * first_leaf * columns, vacant) }
}

pub inline fn MinTree.row(self, node: Int) -> [Int] {
  @cells[node * @columns..(node + 1) * @columns]
}

// Leaves are counted from 0 here.
pub fn MinTree.set(edit self, leaf: Int, column: Int, value: Int) {
  var node = @first_leaf + leaf, least = value
  while node > 0 and @cells[node * @columns + column] != least {
    @cells[node * @columns + column] = least
    least = min(least, @cells[(node ^ 1) * @columns + column])
    node /= 2
  }
}

pub fn MinTree.vacate(edit self, leaf: Int) {
  for column in 0..@columns { @set(leaf, column, vacant) }
}

// Returns the first leaf that has no number over `limits` and that `accepts` allows, looking under
// the node `start` and then to its right. It adds a step for each node that it looks at.
pub inline fn MinTree.first_within(
  self,
  start: Int,
  limits: [Int],
  edit steps: Int,
  accepts: fn(Int) -> Bool,
) -> Int? {
  var node = start
  loop {
    steps += 1
    if fits(@row(node), limits) {
      if node < @first_leaf {
        node *= 2
        continue
      }

      if accepts(node - @first_leaf) { return node - @first_leaf }
    }

    // Go on to the subtree that starts just after this one.
    while node % 2 == 1 { node /= 2 }
    if node == 0 { return none }
    node += 1
  }
}
