// A binary tree with a row of numbers at each leaf. Each other node has the least of its children's
// numbers in each column. The root is node 1, and node n has the children 2n and 2n + 1.

// What a leaf has until it's set.
pub const vacant = Int.max_value()

pub type MinTree { pub readonly first_leaf: Int, columns: Int, cells: List<Int> }

pub fn MinTree.new(leaves: Int, columns: Int) -> MinTree {
  var first_leaf = 1
  while first_leaf < leaves { first_leaf *= 2 }
  MinTree { first_leaf, columns, cells: List.filled(2 * first_leaf * columns, vacant) }
}

pub inline fn MinTree.row(self, node: Int) -> [Int] {
  @cells[node * @columns..(node + 1) * @columns]
}

// Leaves are counted from 0 here.
pub fn MinTree.set(edit self, leaf: Int, column: Int, value: Int) {
  var node = @first_leaf + leaf, least = value
  while node > 0 and @cells[node * @columns + column] != least {
    @cells[node * @columns + column] = least
    least = min(least, @cells[(node ^ 1) * @columns + column])
    node /= 2
  }
}

pub fn MinTree.vacate(edit self, leaf: Int) {
  for column in 0..@columns { @set(leaf, column, vacant) }
}
