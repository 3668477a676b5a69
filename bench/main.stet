// Times plans for random markets, and prints how good each one is.

import random
import swaps { Market, Offer }

data Shape {
  people: Size,
  offers_each: Size,
  longest: Size,
  donors: Size = 0,
  // Offers stay within groups of this size.
  group: Size? = none,
}

const shapes = [
  Shape { people: 50, offers_each: 6, longest: 4, donors: 2 },
  Shape { people: 100, offers_each: 10, longest: 3, donors: 5 },
  Shape { people: 100, offers_each: 10, longest: 4, donors: 5 },
  Shape { people: 101, offers_each: 100, longest: 3 },
  Shape { people: 300, offers_each: 10, longest: 3, donors: 10 },
  Shape { people: 300, offers_each: 30, longest: 3, donors: 10 },
  Shape { people: 1001, offers_each: 100, longest: 2 },
  Shape { people: 1000, offers_each: 20, longest: 4, donors: 10 },
  Shape { people: 10_000, offers_each: 20, longest: 4, donors: 20 },
  Shape { people: 50_000, offers_each: 3, longest: 4, group: 20 },
  Shape { people: 1000, offers_each: 4, longest: 50, donors: 5 },
  Shape { people: 1000, offers_each: 999, longest: 4 },
]

fn random_market(shape: Shape, top_value: Int) -> Market {
  var rng = random.new(1), offers = List<Offer>()
  group = shape.group else shape.people
  distances = List.filled_by(group - 1, at => at + 1)
  for giver in 0..shape.people {
    for distance in rng.sample(distances, shape.offers_each) {
      receiver = giver - giver % group + (giver + distance) % group
      value = u32(rng.between(1, top_value))
      offers.push(Offer { giver: "p{giver}", receiver: "p{receiver}", value })
    }
  }

  Market.new(offers, shape.longest, List.filled_by(shape.donors, donor => "p{donor}"))
}

fn main() {
  for shape in shapes {
    for top_value in [1, 100] {
      market = random_market(shape, top_value)
      start = Clock.monotonic()
      plan = market.plan()
      elapsed = Clock.monotonic() - start
      title =
        "{shape.people} x {shape.offers_each} offers, limit {shape.longest}, values to {top_value}"
      Console.print("{title.pad_end(45)} {plan.value} {plan.quality} in {elapsed.ms()} ms")
    }
  }
}
