// Sample markets that several files of tests use.

import random
import swaps { Market, Offer }
import ./model { Model }

pub fn market_of(model: Model) -> Market {
  Market.new(model.offers, model.longest_circle, model.donors, model.longest_chain)
}

// People who all suit each other at 1. Their names are numbers after the prefix.
pub fn crowd(count: Size, prefix: Str = "#") -> List<Offer> {
  var found = List<Offer>()
  for giver in 0..count {
    for receiver in 0..count {
      if giver != receiver {
        found.push(Offer { giver: "{prefix}{giver}", receiver: "{prefix}{receiver}" })
      }
    }
  }

  found
}

// Each person's item suits everyone on the next shift, and the first shift follows the last.
pub fn rotating_shifts(shift_count: Size, people_each: Size) -> List<Offer> {
  var found = List<Offer>()
  for shift in 0..shift_count {
    next = (shift + 1) % shift_count
    for giver in 0..people_each {
      for receiver in 0..people_each {
        found.push(Offer { giver: "{shift}/{giver}", receiver: "{next}/{receiver}" })
      }
    }
  }

  found
}

// With a limit of 3, its best plan takes far more steps to find than its candidates take to list.
pub fn hard_group() -> List<Offer> {
  var rng = random.new(0)
  some_offers = crowd(60, "w").filter(_ => rng.chance(0.2))
  some_offers.map(offer => Offer { ..offer, value: u32(rng.between(1, 100)) })
}
