test "a share is of the steps that are left, and the rest makes up the whole" {
  var budget = Budget(100)
  budget.spend(20)
  expect (budget.share(:kept_for_trims), budget.all_but(:kept_for_trims)) == (26, 54)
}
