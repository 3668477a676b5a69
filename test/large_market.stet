// Plans for 60,000 people, confirms every swap, and replans after thousands of withdrawals.

import swaps { Market, Offer }

const team_count = 15_000

// In each team, a circle of a, b and c is worth 9. Without c, a circle of a, b and d is worth 5.
const team_offers = [("a", "b", 3), ("b", "c", 3), ("c", "a", 3), ("b", "d", 1), ("d", "a", 1)]

fn check_best(market: Market, expected: Int) {
  plan = market.plan()
  if plan.quality is not :best or plan.value != expected {
    panic("the plan is worth {plan.value} and is {plan.quality}, but the best is worth {expected}")
  }
}

fn main() {
  var offers = List<Offer>()
  for team in 0..team_count {
    for (giver, receiver, value) in team_offers {
      offers.push(Offer { giver: "{giver}{team}", receiver: "{receiver}{team}", value: u32(value) })
    }
  }

  var market = Market.new(offers, 4)
  check_best(market, team_count * 9)

  for swap in market.plan().swaps { market.confirm(swap) }
  for team in 0..team_count by 2 { market.withdraw("c{team}") }
  check_best(market, team_count / 2 * (9 + 5))
}
