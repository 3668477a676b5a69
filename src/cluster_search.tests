import ./candidates { Candidates }

// Each person can pair with their two neighbors. If their number is odd, that takes a search.
fn ring_search(count: Size, group: Size = 0) -> ClusterSearch {
  var candidates = Candidates.new(count)
  for person in 0..count {
    candidates.add(:circle, [u32(person), u32((person + 1) % count)], 2)
  }

  people = List.filled_by(count, person => u32(person))
  ClusterSearch { group, people, search: Search.new(candidates) }
}

test "a cluster that the budget can't serve doesn't stop a smaller one" {
  var searches = Searches { clusters: [ring_search(1001), ring_search(5)] }
  expect not searches.is_finished(1)

  var budget = Budget.new(10_000)
  searches.run(edit budget)
  expect searches.is_finished(1) and not searches.is_finished(0)
}

test "half of the steps go to one search, though another group has a hundred" {
  var alone = Searches { clusters: [ring_search(5)] }, ample = Budget.new(1_000_000)
  alone.run(edit ample)

  var searches = Searches { clusters: List.filled(101, ring_search(5)) }
  lone = each(0, 50, 100)
  searches.clusters[lone] = ring_search(5, group: 1)

  var budget = Budget.new(2 * (1_000_000 - ample.left))
  searches.run(edit budget)
  expect searches.is_finished(lone)
}
