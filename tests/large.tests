// Markets that are too large for the model, and that the search should still do well on.

import swaps { Market, Offer }

test "many separate groups are each searched by themselves" {
  // In each group of five, everyone can pair with their neighbors, and one is left over.
  var offers = List<Offer>()
  for group in 0..200 {
    for seat in 0..5 {
      (person, neighbor) = ("{group}/{seat}", "{group}/{(seat + 1) % 5}")
      offers.push(Offer { giver: person, receiver: neighbor, value: u32(20 + seat) })
      offers.push(Offer { giver: neighbor, receiver: person, value: 0 })
    }
  }

  plan = Market.new(offers, 2).plan(budget: 20_000_000)
  expect plan.quality is :best and plan.value == 200 * (22 + 24)
}
