test "a budget can be spent to its last step, and a refusal costs nothing" {
  var budget = Budget.new(10)
  budget.spend(4)
  expect budget.spend(7) fails OutOfBudget {}
  budget.spend(6)
  expect budget.left == 0
}

test "a part limits the work, and only what the work spends is gone" {
  (steps, left) = each((0, 100), (20, 80), (33, 67), (34, 100))
  var budget = Budget.new(100)
  paid = budget.with_part(3, (edit part) => part.spend(steps) catch OutOfBudget(_) { 0 })
  expect budget.left == left and paid == 100 - left
}
