// Markets in which a few people are in more candidates than the budget can list.

import random
import swaps { Market, Offer }
import ./samples { crowd, rotating_shifts }
import ./shorthand { circle, offers }

test "everyone on rotating shifts is served, though one person's circles fill the listing" {
  expect Market.new(rotating_shifts(4, 30), 4).plan(budget: 20_000_000).value == 120
}

test "a crowd doesn't keep a separate circle out of the plan" {
  market = Market.new(rotating_shifts(4, 30) + offers("ab999 bc999 cd999 da999"), 4)
  expect market.plan(budget: 20_000_000).swaps.has(circle("abcd"))
}

test "a crowded group after thousands of others is served, and keeps the plan from being best" {
  var pairs = List<Offer>()
  for pair in 0..3000 { pairs += crowd(2, "pair {pair}/") }

  plan = Market.new(pairs + rotating_shifts(4, 30), 4).plan(budget: 20_000_000)
  expect plan.value == 6120 and plan.quality == :unfinished(6120)
}

test "with a budget in proportion to people times offers, no swap is left over" (seed: u32) {
  var rng = random.new(seed)
  (shift_count, people_each) = (rng.between(3, 7), rng.between(2, 12))
  density = 0.4 + rng.float()
  var shifts = rotating_shifts(shift_count, people_each).filter(_ => rng.chance(density))
  for edit offer in shifts { offer.value = u32(rng.below(4)) }

  var all_offers = shifts + offers("ab bc ca de ef fg")
  rng.shuffle(edit all_offers)
  donors = rng.sample(all_offers, rng.below(4)).map(offer => offer.giver)
  var market = Market.new(all_offers, rng.between(3, 8), donors, rng.below(9))

  // The plan may have a cut chain to continue.
  if market.plan(budget: 50_000).swaps.first_where(swap => swap.kind is :chain) is some(chain) {
    market.confirm(chain)
    market.withdraw(chain.people[rng.below(chain.people.size)])
  }

  // This doesn't grow with the limits, as the number of candidates does.
  plan = market.plan(budget: 40 * all_offers.size * (shift_count * people_each + 30))
  confirmed = market.confirmed()
  for swap in plan.swaps {
    if not confirmed.has(swap) { market.confirm(swap) }
  }

  expect market.candidates() == []
}
