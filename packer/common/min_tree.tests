test "each node has the least of its children's numbers" (changes: List<(u8, Bool, Int)>) {
  var tree = MinTree(5, 2)
  for (pick, is_second, value) in changes {
    (leaf, column) = (Int(pick) % 5, Int(is_second))
    tree.set(leaf, column, value)
    expect tree.row(tree.first_leaf + leaf)[column] == value
    for node in 1..tree.first_leaf {
      for at, least in tree.row(node) {
        expect least == min(tree.row(2 * node)[at], tree.row(2 * node + 1)[at])
      }
    }
  }
}
