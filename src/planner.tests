import ./candidates { Candidates }

// Each person can pair with their two neighbors. If their number is odd, that takes a search.
fn ring_search(count: Size) -> Search {
  var candidates = Candidates.new(count)
  for person in 0..count {
    candidates.add(:circle, [u32(person), u32((person + 1) % count)], 2)
  }

  Search.new(candidates)
}

test "a cluster that the budget can't serve doesn't stop a smaller one" {
  var searches = [ring_search(1001), ring_search(5)], budget = Budget.new(10_000)
  expect not searches[1].is_finished()
  take_turns(edit searches, [0, 1], edit budget)
  expect searches[1].is_finished() and not searches[0].is_finished()
}

test "half of the steps go to one search, though another group has a hundred" {
  var alone = [ring_search(5)], ample = Budget.new(1_000_000)
  take_turns(edit alone, [0], edit ample)

  var searches = List.filled(101, ring_search(5)), budget = Budget.new(2 * (1_000_000 - ample.left))
  lone = each(0, 50, 100)
  groups = List.filled_by(101, at => Size(if at == lone { 1 } else { 0 }))
  share_turns(edit searches, List.filled_by(101, at => at), groups, edit budget)
  expect searches[lone].is_finished()
}
