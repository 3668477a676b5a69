// Offers that no longer stand.

import random
import swaps { Market, Offer, Swap }
import ./model { without_value }
import ./samples { crowd, rotating_shifts }
import ./shorthand { best, chain, offers }

test "a crowd that has left costs the others nothing" {
  (gone, shifts) = (crowd(800), rotating_shifts(4, 30))
  var market = Market.new(each(gone + shifts, shifts + gone), 4)
  for person in 0..800 { market.withdraw("#{person}") }

  plan = market.plan(budget: 20_000_000)
  expect plan.value == 120 and plan.swaps.sum(swap => swap.people.size) == 120
}

test "a withdrawal ends the person's offers, and is still the reason for a refusal" {
  var market = Market.new(offers("da2 ab2 ac5 be1"), 3, ["d"])
  market.confirm(chain("dab"))
  for _ in 0..2 {
    market.withdraw("b")
    expect market.value_of(chain("dab")) is none and market.value_of(chain("da")) == 2
    expect market.confirm(chain("dab")) fails :withdrawn("b")
    expect market.plan() == best([chain("dac")], 7)
  }

  expect market.withdraw("e") succeeds
  market.withdraw("d")
  expect market.confirm(chain("da")) fails :withdrawn("d")
}

type Ending = withdrawn | taken_back | done

test "however offers end, any budget buys the plan that it did before them" (seed: u32) {
  var rng = random.new(seed)
  before = Market.new(rotating_shifts(rng.between(2, 5), rng.between(1, 6)), 20)
  visitors = List.filled_by(rng.between(2, 20), n => "#{n}")
  added = crowd(visitors.size) + [Offer { giver: "0/0", receiver: "#0" }]

  var market = copy before
  market.add_offers(added)
  match each(Ending.all) {
    :withdrawn => for person in visitors { market.withdraw(person) }
    :taken_back => market.take_back(added.map(without_value))
    :done => {
      market.confirm(Swap.circle(visitors))
      market.mark_done(Swap.circle(visitors))
    }
  }

  for power in 8..20 {
    budget = rng.below(1 << power)
    expect market.plan(budget) == before.plan(budget)
  }
}
