test "a budget can be spent to its last step, and a refusal costs nothing" {
  var budget = Budget.new(10)
  budget.spend(4)
  expect budget.spend(7) fails OutOfBudget {}
  budget.spend(6)
  expect budget.left == 0
}

test "a part limits the work, and only what the work spends is gone" {
  (steps, left) = each((0, 100), (20, 80), (33, 67), (34, 100))
  var budget = Budget.new(100)
  paid = budget.with_part(3, (edit part) => part.spend(steps) catch OutOfBudget(_) { 0 })
  expect budget.left == left and paid == 100 - left
}

test "jobs that need little leave the rest to be shared equally among the others" {
  needs = each([900, 10, 290, 900], [10, 900, 900, 290])
  var budget = Budget.new(1000), paid = [0; 4]
  budget.share_equally(4, (job, edit share) => {
    paid[job] += share.spend(min(share.left, needs[job] - paid[job]))
    paid[job] == needs[job]
  })

  for job, need in needs { expect paid[job] == min(need, 350) }
}
