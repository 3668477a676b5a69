// Offers that no longer stand.

import swaps { Market }
import ./shorthand { best, chain, crowd, offers, rotating_shifts }

test "a crowd that has left costs the others nothing" {
  (gone, shifts) = (crowd(800), rotating_shifts(4, 30))
  var market = Market.new(each(gone + shifts, shifts + gone), 4)
  for person in 0..800 { market.withdraw("#{person}") }

  plan = market.plan(budget: 20_000_000)
  expect plan.value == 120 and plan.swaps.sum(swap => swap.people.size) == 120
}

test "a withdrawal ends the person's offers, and is still the reason for a refusal" {
  var market = Market.new(offers("da2 ab2 ac5 be1"), 3, ["d"])
  market.confirm(chain("dab"))
  for _ in 0..2 {
    market.withdraw("b")
    expect market.value_of(chain("dab")) is none and market.value_of(chain("da")) == 2
    expect market.confirm(chain("dab")) fails :withdrawn("b")
    expect market.plan() == best([chain("dac")], 7)
  }

  expect market.withdraw("e") succeeds
  market.withdraw("d")
  expect market.confirm(chain("da")) fails :withdrawn("d")
}
