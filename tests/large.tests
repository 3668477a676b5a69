// Markets that are too large for the model, and that the search should still do well on.

import random
import swaps { Handover, Market, Offer, Swap }
import ./samples { crowd, hard_group }
import ./shorthand

test "many separate groups are each searched by themselves" {
  // In each group of five, everyone can pair with their neighbors, and one is left over.
  var offers = List<Offer>()
  for group in 0..200 {
    for seat in 0..5 {
      (person, neighbor) = ("{group}/{seat}", "{group}/{(seat + 1) % 5}")
      offers.push(Offer { giver: person, receiver: neighbor, value: u32(20 + seat) })
      offers.push(Offer { giver: neighbor, receiver: person, value: 0 })
    }
  }

  plan = Market.new(offers, 2).plan(budget: 20_000_000)
  expect plan.quality is :best and plan.value == 200 * (22 + 24)
}

// Everyone has one offer that belongs to a circle of three, and some random ones to hide it. So the
// best plan serves everyone.
fn hidden_circles(circle_count: Size, decoys_each: Size) -> List<Offer> {
  var rng = random.new(7), offers = List<Offer>()
  count = 3 * circle_count
  for giver in 0..count {
    offers.push(Offer { giver: "{giver}", receiver: "{(giver + circle_count) % count}" })
    for _ in 0..decoys_each {
      offers.push(Offer {
        giver: "{giver}",
        receiver: "{(giver + rng.between(1, count - 1)) % count}",
      })
    }
  }

  rng.shuffle(edit offers)
  offers
}

test "a plan that serves all of 300 people is found, and known to be best" {
  plan = Market.new(hidden_circles(100, 30), 3).plan(budget: 100_000_000)
  expect plan.value == 300 and plan.quality is :best
}

test "an easy group doesn't make a plan best while a hard one is unfinished" {
  (easy, hard) = (shorthand.offers("xy yx"), hard_group())
  market = Market.new(each(easy + hard, hard + easy), 3)
  best = market.plan()
  expect best.quality is :best

  var budget = 10_000
  loop {
    plan = market.plan(budget)
    :unfinished(ceiling) = plan.quality else {
      expect plan.value == best.value
      return
    }

    expect plan.value <= best.value <= ceiling
    budget += budget / 2
  }
}

test "with too many candidates to list, the people left over get another attempt" {
  plan = Market.new(crowd(60), 60).plan(budget: 600_000)
  expect plan.value >= 50 and plan.quality == :unfinished(60)
}

test "a chain grows past the length that could be listed, but not past its limit" {
  // Each of the two people on a rung suits both of those on the next.
  var offers = List<Offer>()
  for rung in 0..40 {
    for (from, to) in [("a", "a"), ("a", "b"), ("b", "a"), ("b", "b")] {
      offers.push(Offer { giver: "{from}{rung}", receiver: "{to}{rung + 1}" })
    }
  }

  plan = Market.new(offers, 30, ["a0"]).plan(budget: 5_000_000)
  expect plan.swaps.map(swap => swap.people.size) == [30] and plan.quality is :unfinished(_)
}

// At this size, work that grows with the square of the length passes a test's limit.
test "a very long chain can be confirmed twice, cut and continued" {
  size = 100_000
  line = List.filled_by(size - 1, n => Offer { giver: "{n}", receiver: "{n + 1}" })
  var market = Market.new(line + [Offer { giver: "{size - 2}", receiver: "end" }], size, ["0"])
  for _ in 0..2 { market.confirm(Swap.chain(List.filled_by(size, n => "{n}"))) }

  market.withdraw("{size - 1}")
  plan = market.plan(budget: 10_000)
  expect plan.value == size - 1 and plan.quality is :best
  market.confirm(plan.swaps[0])
}

test "taking back an offer doesn't read the whole of its giver's swap" {
  size = 100_000
  var market = Market.new([], size, ["0"])
  for n in 1..size {
    market.add_offers([
      Offer { giver: "{n - 1}", receiver: "{n}" },
      Offer { giver: "{n}", receiver: "0" },
    ])
  }

  market.confirm(Swap.chain(List.filled_by(size, n => "{n}")))
  for n in 1..size { market.take_back([Handover { giver: "{n}", receiver: "0" }]) }
  expect market.offers().size == size - 1
}
