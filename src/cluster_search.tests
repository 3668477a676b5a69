import ./candidates { Candidates }

// Each person can pair with their two neighbors. If their number is odd, that takes a search.
fn ring_search(count: Size, label: Size = 0) -> ClusterSearch {
  var candidates = Candidates.new(count)
  for person in 0..count {
    candidates.add(:circle, [u32(person), u32((person + 1) % count)], 2)
  }

  people = List.filled_by(count, person => u32(person))
  ClusterSearch { label, people, search: Search.new(candidates) }
}

test "a cluster that the budget can't serve doesn't stop a smaller one" {
  var searches = [ring_search(1001), ring_search(5)], budget = Budget.new(10_000)
  expect not searches[1].is_finished()
  search_clusters(edit searches, edit budget)
  expect searches[1].is_finished() and not searches[0].is_finished()
}

test "half of the steps go to one search, though another group has a hundred" {
  var alone = [ring_search(5)], ample = Budget.new(1_000_000)
  search_clusters(edit alone, edit ample)

  var searches = List.filled(101, ring_search(5)), budget = Budget.new(2 * (1_000_000 - ample.left))
  lone = each(0, 50, 100)
  searches[lone] = ring_search(5, label: 1)
  search_clusters(edit searches, edit budget)
  expect searches[lone].is_finished()
}
