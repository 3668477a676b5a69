// Each chore is a group of its own, and each of its turns costs one step.
data Chores { needs: List<Int>, paid: List<Int> }

Chores is Jobs {
  fn count(self) -> Size { @needs.size }

  fn group_of(self, job: Int) -> Size { job }

  fn is_finished(self, job: Int) -> Bool { @paid[job] == @needs[job] }

  fn advance(edit self, job: Int, edit budget: Budget) fails OutOfBudget {
    @paid[job] += budget.spend(1)
  }
}

fn steps_given(needs: [Int], steps: Size) -> List<Int> {
  var chores = Chores { needs, paid: List.filled(needs.size, 0) }, budget = Budget.new(steps)
  share_equally(edit chores, edit budget)
  chores.paid
}

test "jobs that need little leave the rest to be shared equally among the others" {
  needs = each([900, 10, 290, 900], [10, 900, 900, 290])
  expect steps_given(needs, 1000) == needs.map(need => min(need, 350))
}

test "steps that can't be divided, or that only one group needs, are handed out too" {
  expect steps_given([9, 9, 9], 5) == [2, 2, 1]
  expect steps_given([9, 1], 8) == [7, 1]
}
