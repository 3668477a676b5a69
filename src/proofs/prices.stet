// Why the search may trust a ceiling, and may drop a candidate that can't reach its target.

part of prices

// A packing whose candidates are all covered is worth no more than the ceiling.
pub proof fn ceiling_holds(prices: Prices, candidates: Candidates, packing: [Int]) {
  require is_covered_packing(prices, candidates, packing)
  claim candidates.worth(packing) <= prices.ceiling()

  packing_costs_at_most_all(prices.amounts, candidates, packing)
}

// If it reaches the target, `may_reach` keeps each of its candidates.
pub proof fn nothing_needed_is_dropped(
  prices: Prices,
  candidates: Candidates,
  packing: [Int],
  target: Int,
) {
  require is_covered_packing(prices, candidates, packing)
  require candidates.worth(packing) >= target
  claim every id in packing {
    prices.leave_enough(candidates.people_in(id), target - candidates.worth_of(id))
  }

  packing_costs_at_most_all(prices.amounts, candidates, packing)
}

pub spec fn is_covered_packing(prices: Prices, candidates: Candidates, packing: [Int]) -> Bool {
  candidates.is_packing(packing) and every id in packing {
    prices.cover(candidates.people_in(id), candidates.worth_of(id))
  }
}

spec fn none_fell(before: [i128], after: [i128]) -> Bool {
  after.size == before.size and every person, amount in before { after[person] >= amount }
}

proof fn raises_add_up(before: [i128], after: [i128], people: [u32], raise: Int) {
  require every person in people {
    (after.get(person) else 0) >= (before.get(person) else 0) + raise
  }

  claim exact_cost(after, people) >= exact_cost(before, people) + raise * people.size

  if people.size > 0 {
    raises_add_up(before, after, people[..people.size - 1], raise)
  }
}

proof fn packing_costs_at_most_all(amounts: [i128], candidates: Candidates, packing: [Int]) {
  require candidates.is_packing(packing), every amount in amounts { amount >= 0 }
  claim packing.sum(id => exact_cost(amounts, candidates.people_in(id))) <= amounts.sum()

  packing_has_nobody_twice(candidates, packing)
  costs_add_up(amounts, candidates, packing)
  some_cost_at_most_all(amounts, packing.flat_map(id => candidates.people_in(id)))
}

proof fn costs_add_up(amounts: [i128], candidates: Candidates, packing: [Int]) {
  claim packing.sum(id => exact_cost(amounts, candidates.people_in(id)))
    == exact_cost(amounts, packing.flat_map(id => candidates.people_in(id)))
}

proof fn some_cost_at_most_all(amounts: [i128], people: [u32]) {
  require has_no_repeats(people), every amount in amounts { amount >= 0 }
  claim exact_cost(amounts, people) <= amounts.sum()
  decreases people.size

  if people.last() is some(last) {
    rest = people[..people.size - 1]
    others = if last < amounts.size { amounts.with_item_at(last, 0) } else { amounts }
    some_cost_at_most_all(others, rest)
  }
}
