test "gaps, new items, and a repeated bin or pin are all accepted" {
  present = Present { placed: [(2, 0), (0, Int.max_value()), (2, 0)], pinned: [2, 2] }
  expect present.bins_by_item(3) == [Int.max_value(), none, 0]
}

test "a bad present bin is refused by its item" {
  expect Present { placed: [(0, 0), (2, 0)] }.bins_by_item(2) fails :unknown_item_placed(2)
  expect Present { placed: [(-1, 0)] }.bins_by_item(2) fails :unknown_item_placed(-1)
  expect Present { placed: [(0, 0), (1, -1)] }.bins_by_item(2) fails :negative_bin(1)
  expect Present { placed: [(1, 0), (0, 0), (1, 3)] }.bins_by_item(2) fails :two_present_bins(1)
}

test "a bad pin is refused by its item" {
  expect Present { placed: [(0, 0)], pinned: [0, 2] }.bins_by_item(2) fails :unknown_item_pinned(2)
  expect Present { placed: [], pinned: [-1] }.bins_by_item(2) fails :unknown_item_pinned(-1)
  expect Present { placed: [(0, 0)], pinned: [0, 1] }.bins_by_item(2) fails :new_item_pinned(1)
}

test "a retired number may be repeated or have no items, but a negative one is refused" {
  present = Present { placed: [(0, 2)], retired: [2, 0, Int.max_value(), 2] }
  expect present.bins_by_item(1) == [2]
  expect Present { ..present, retired: [2, -3, -1] }.bins_by_item(1) fails :negative_retired_bin(-3)
}

test "a pin in a retired bin is refused by its item" {
  present = Present { placed: [(0, 1), (1, 0)], pinned: [0], retired: [0] }
  expect present.bins_by_item(2) succeeds
  expect Present { ..present, pinned: [0, 1] }.bins_by_item(2) fails :pinned_in_retired_bin(1)
}

expect "{PresentError.two_present_bins(7)}" == "item 7 has two present bins"
expect "{PresentError.negative_retired_bin(-1)}" == "retired bin -1 has a negative number"
