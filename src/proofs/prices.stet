// Why the search may trust a ceiling, and may drop a candidate that can't reach its target.

part of prices

// A packing whose candidates are all covered is worth no more than the ceiling.
pub proof fn ceiling_holds(prices: Prices, packing: [Candidate]) {
  require is_covered_packing(prices, packing)
  claim packing.sum(candidate => candidate.value) <= prices.ceiling()

  packing_costs_at_most_all(prices.amounts, packing)
}

// If it reaches the target, `may_reach` keeps each of its candidates.
pub proof fn nothing_needed_is_dropped(
  prices: Prices,
  packing: [Candidate],
  at: Size,
  target: Int,
) {
  require is_covered_packing(prices, packing), at < packing.size
  require packing.sum(candidate => candidate.value) >= target
  claim prices.leave_enough(packing[at].people, target - packing[at].value)

  packing_costs_at_most_all(prices.amounts, packing)
}

pub data Candidate { people: List<u32>, value: Int }

spec fn is_covered_packing(prices: Prices, packing: [Candidate]) -> Bool {
  has_nobody_twice(packing.flat_map(candidate => candidate.people))
    and every candidate in packing { prices.cover(candidate.people, candidate.value) }
}

spec fn has_nobody_twice(people: [u32]) -> Bool {
  every j in 0..people.size {
    every i in 0..j { people[i] != people[j] }
  }
}

spec fn none_fell(before: [i128], after: [i128]) -> Bool {
  after.size == before.size and every person, amount in before { after[person] >= amount }
}

proof fn raises_add_up(before: [i128], after: [i128], people: [u32], raise: Int) {
  require every person in people {
    (after.get(person) else 0) >= (before.get(person) else 0) + raise
  }

  claim exact_cost(after, people) >= exact_cost(before, people) + raise * people.size

  if people.size > 0 {
    raises_add_up(before, after, people[..people.size - 1], raise)
  }
}

proof fn packing_costs_at_most_all(amounts: [i128], packing: [Candidate]) {
  require has_nobody_twice(packing.flat_map(candidate => candidate.people)),
    every amount in amounts { amount >= 0 }
  claim packing.sum(candidate => exact_cost(amounts, candidate.people)) <= amounts.sum()

  costs_add_up(amounts, packing)
  some_cost_at_most_all(amounts, packing.flat_map(candidate => candidate.people))
}

proof fn costs_add_up(amounts: [i128], packing: [Candidate]) {
  claim packing.sum(candidate => exact_cost(amounts, candidate.people))
    == exact_cost(amounts, packing.flat_map(candidate => candidate.people))
}

proof fn some_cost_at_most_all(amounts: [i128], people: [u32]) {
  require has_nobody_twice(people), every amount in amounts { amount >= 0 }
  claim exact_cost(amounts, people) <= amounts.sum()
  decreases people.size

  if people.last() is some(last) {
    rest = people[..people.size - 1]
    others = if last < amounts.size { amounts.with_item_at(last, 0) } else { amounts }
    some_cost_at_most_all(others, rest)
  }
}
