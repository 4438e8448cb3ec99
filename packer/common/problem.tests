fn two_items() -> Problem { Problem { capacity: [10, 5], items: [[1, 2], [3, 4]] } }

test "zeros, no items, repeated pairs and an item that's together with itself are all accepted" {
  Problem { capacity: [0], items: [[0]] }.validate()
  Problem { capacity: [1], items: [] }.validate()
  Problem { ..two_items(), together: [(1, 1)], apart: [(0, 1), (1, 0), (0, 1)] }.validate()
}

test "a bad capacity is refused" {
  expect Problem { capacity: [], items: [] }.validate() fails :no_measures
  expect Problem { ..two_items(), capacity: [10, -1] }.validate() fails :negative_capacity(1)
}

test "a bad item is refused by its number" {
  expect Problem { ..two_items(), items: [[1, 2], [3]] }.validate() fails :wrong_measure_count(1)
  expect Problem { ..two_items(), items: [[1, 2, 3]] }.validate() fails :wrong_measure_count(0)
  expect Problem { ..two_items(), items: [[1, 2], [3, -4]] }.validate() fails :negative_size(1)
}

test "a bad pair is refused" {
  expect Problem { ..two_items(), together: [(0, 2)] }.validate() fails :unknown_item(2)
  expect Problem { ..two_items(), apart: [(-1, 0)] }.validate() fails :unknown_item(-1)
  expect Problem { ..two_items(), apart: [(1, 1)] }.validate() fails :apart_from_itself(1)
}

expect "{ProblemError.unknown_item(7)}" == "a pair names item 7, which doesn't exist"
