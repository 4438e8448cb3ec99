test "each node has the least of its children's numbers" (changes: List<(u8, Bool, Int)>) {
  var tree = MinTree(5, 2)
  for (pick, is_second, value) in changes {
    (leaf, column) = (Int(pick) % 5, Int(is_second))
    tree.set(leaf, column, value)
    expect tree.row(tree.first_leaf + leaf)[column] == value
    for node in 1..tree.first_leaf {
      for at, least in tree.row(node) {
        expect least == min(tree.row(2 * node)[at], tree.row(2 * node + 1)[at])
      }
    }
  }
}

test "a walk finds the first leaf that's within the limits and accepted" (
  rows: [(u8, u8, Bool); 6],
  limits: [u8; 2],
) {
  var tree = MinTree(rows.size, 2), steps = 0
  for leaf, (first, second, _) in rows {
    tree.set(leaf, 0, first)
    tree.set(leaf, 1, second)
  }

  matching = List.filled_by(rows.size, leaf => leaf).filter(leaf => {
    rows[leaf].0 <= limits[0] and rows[leaf].1 <= limits[1] and rows[leaf].2
  })

  (start, from) = each((root, 0), (tree.first_leaf + 3, 3))
  found =
    tree.first_within(start, limits.map(limit => Int(limit)), edit steps, leaf => rows[leaf].2)
  expect found == matching.first_where(leaf => leaf >= from)
  expect 0 < steps < 2 * tree.first_leaf
}
