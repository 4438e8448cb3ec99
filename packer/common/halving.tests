test "measures that matter equally take turns, and one with tiny sizes is left out" {
  expect halving_measures([1000, 10, 0, 100], [[1, 6, 0, 10], [2, 1, 0, 60]])[..4] == [1, 3, 1, 3]
}
