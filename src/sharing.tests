// Each of a chore's turns costs one step.
data Chore { owner: Size, needs: Size, paid: Size = 0 }

Chore is Job {
  fn group(self) -> Size { @owner }

  fn is_finished(self) -> Bool { @paid == @needs }
}

fn steps_given(take chores: List<Chore>, steps: Size) -> List<Size> {
  var budget = Budget.new(steps)
  share_equally(edit chores, edit budget, (edit chore, edit share) => {
    chore.paid += share.spend(1)
  })

  chores.map(chore => chore.paid)
}

test "jobs that need little leave the rest to be shared equally among the others" {
  needs = each([900, 10, 290, 900], [10, 900, 900, 290])
  chores = List.filled_by(4, owner => Chore { owner, needs: needs[owner] })
  expect steps_given(chores, 1000) == chores.map(chore => Size(min(chore.needs, 350)))
}

test "steps that can't be divided, or that only one group needs, are handed out too" {
  expect steps_given(List.filled_by(3, owner => Chore { owner, needs: 9 }), 5) == [2, 2, 1]
  expect steps_given([Chore { owner: 0, needs: 9 }, Chore { owner: 1, needs: 1 }], 8) == [7, 1]
}
