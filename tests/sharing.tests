// Separate groups that share a market, and so a budget.

import random
import swaps { Market, Offer, Swap }
import ./model { Model, random_model }
import ./samples { crowd, hard_group, market_of, rotating_shifts }
import ./shorthand { chain, circle, offers }

fn expect_beside_a_crowd(own: [Offer], limit: Size, donors: [Text], wanted: Swap) {
  plan = Market.new(each(own + crowd(160), crowd(160) + own), limit, donors).plan()
  expect plan.swaps.has(wanted)
  expect plan.swaps.sum(swap => swap.people.size) - wanted.people.size >= 159
}

test "a trio gets its circle, before a crowd or after it" {
  expect_beside_a_crowd(offers("ab1000 bc1000 ca1000 ba"), 3, [], circle("abc"))
}

test "four people get their circle, before a crowd or after it" {
  expect_beside_a_crowd(offers("ab1000 bc1000 cd1000 da1000 ba"), 4, [], circle("abcd"))
}

test "a donor gets their best chain, before a crowd or after it" {
  expect_beside_a_crowd(offers("da ab bc1000 de5"), 4, ["d"], chain("dabc"))
}

test "each of a thousand trios between two crowds gets its circle" {
  var all = crowd(160, "first ")
  for trio in 0..1000 {
    all += offers("ab1000 bc1000 ca1000 ba").map(offer => Offer {
      ..offer,
      giver: "{offer.giver}{trio}",
      receiver: "{offer.receiver}{trio}",
    })
  }

  plan = Market.new(all + crowd(160, "last "), 3).plan()
  expect 3_000_318 <= plan.value <= 3_000_320
  for trio in 0..1000 {
    expect plan.swaps.has(Swap.circle(["a{trio}", "b{trio}", "c{trio}"]))
  }
}

test "a withdrawal separates a trio from the crowd that it was linked to" {
  link = Offer { giver: "p0", receiver: "g" }
  var market =
    Market.new(crowd(160, "p") + offers("ab1000 bc1000 ca1000 ba") + [link] + offers("ga"), 3)
  market.withdraw("g")

  plan = market.plan()
  expect plan.swaps.has(circle("abc"))
  expect plan.value == 3160 and plan.quality == :unfinished(3160)
}

fn random_ward(edit rng: random.Rng) -> Model {
  size = rng.between(4, 20)
  Model { ..random_model(edit rng, size, 3.5 / F64(size)), longest_circle: rng.between(3, 4) }
}

// About the least budget that gives a best plan.
fn steps_needed(market: Market) -> Size {
  var budget = 100
  while market.plan(budget).quality is not :best { budget += budget / 4 }
  budget
}

// A separate group that can use up a budget. All of its people offer to one who offers to nobody.
fn hungry_group(edit rng: random.Rng, name: Str) -> List<Offer> {
  var own = List<Offer>()
  match rng.below(4) {
    // These two have very many candidates. In the second, so has each person.
    0 => own = crowd(rng.between(10, 60))
    1 => own = rotating_shifts(3, rng.between(10, 30))
    // This one's search has costly rounds, and the next has many searches.
    2 => own = crowd(80).filter(_ => rng.chance(0.08))
    else => for part in 0..30 { own += crowd(11, "{part}/").filter(_ => rng.chance(0.3)) }
  }

  own.flat_map(offer => [
    Offer {
      giver: "{name}{offer.giver}",
      receiver: "{name}{offer.receiver}",
      value: u32(rng.between(90, 100)),
    },
    Offer { giver: "{name}{offer.giver}", receiver: name },
  ])
}

// Each list keeps its own order. One may come wholly before the other.
fn interleaved(edit rng: random.Rng, these: [Offer], those: [Offer]) -> List<Offer> {
  bias = [0.0, 0.05, 0.5, 1.0][rng.below(4)]
  var mixed = List<Offer>(), next = 0
  for offer in those {
    while next < these.size and rng.chance(bias) {
      mixed.push(these[next])
      next += 1
    }

    mixed.push(offer)
  }

  mixed + these[next..]
}

test "a group that needs a third of an equal share gets as much as it would alone" (seed: u32) {
  var rng = random.new(seed), others = List<Offer>()
  (ward, names) = (random_ward(edit rng), List.filled_by(rng.between(1, 3), n => "group {n}:"))
  for name in names { others += hungry_group(edit rng, name) }

  var market = market_of(Model { ..ward, offers: interleaved(edit rng, ward.offers, others) })

  // A group is still one if the person who links it has a confirmed swap.
  for name in names.filter(_ => rng.chance(0.5)) {
    partner = "{name}partner"
    market.add_offers([
      Offer { giver: name, receiver: partner },
      Offer { giver: partner, receiver: name },
    ])

    market.confirm(Swap.circle([name, partner]))
  }

  alone = market_of(ward)
  for multiple in [3, 4, 10] {
    plan = market.plan(multiple * steps_needed(alone) * (names.size + 1))
    own = plan.swaps.filter(swap => ward.people.has(swap.people[0]))
    expect own.sum(swap => ward.worth(swap)) == alone.plan().value
  }
}

test "a group that's served by filling in doesn't pay to read a crowd's offers" {
  (shifts, others) = (rotating_shifts(4, 30), crowd(800))
  expect Market.new(shifts, 4).plan(budget: 3_000_000).value == 120

  plan = Market.new(each(shifts + others, others + shifts), 4).plan(budget: 20_000_000)
  expect plan.swaps.count(swap => swap.people[0].starts_with("0/")) == 30
}

test "a group can use the shares that many others don't" (seed: u32) {
  var rng = random.new(seed), pairs = List<Offer>()
  ward = random_ward(edit rng)
  for pair in 0..rng.below(100) { pairs += crowd(2, "{pair}/").first_items(rng.between(1, 2)) }

  budget = steps_needed(market_of(ward)) + steps_needed(market_of(Model { ..ward, offers: pairs }))
  expect market_of(Model { ..ward, offers: interleaved(edit rng, ward.offers, pairs) })
      .plan(budget).quality
    is :best
}

test "a hard search gets the steps that were kept for a crowd, if the crowd doesn't use them" {
  // The hard group needs more than the third of the budget that the searches get at first.
  alone = Market.new(hard_group(), 3)
  best = alone.plan().value
  expect alone.plan(budget: 5_000_000).value < best
  expect Market.new(crowd(100) + hard_group(), 3).plan(budget: 14_000_000).value == best + 100
}
