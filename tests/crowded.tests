// Markets in which a few people are in more candidates than the budget can list.

import swaps { Market, Offer }
import ./shorthand { circle, offers }

// Each person's item suits everyone on the next shift, and the first shift follows the last.
fn rotating_shifts(shift_count: Size, people_each: Size) -> List<Offer> {
  var found = List<Offer>()
  for shift in 0..shift_count {
    next = (shift + 1) % shift_count
    for giver in 0..people_each {
      for receiver in 0..people_each {
        found.push(Offer { giver: "{shift}/{giver}", receiver: "{next}/{receiver}" })
      }
    }
  }

  found
}

test "everyone on rotating shifts is served, though one person's circles fill the listing" {
  expect Market.new(rotating_shifts(4, 30), 4).plan(budget: 20_000_000).value == 120
}

test "a crowd doesn't keep a separate circle out of the plan" {
  market = Market.new(rotating_shifts(4, 30) + offers("ab999 bc999 cd999 da999"), 4)
  expect market.plan(budget: 20_000_000).swaps.has(circle("abcd"))
}
