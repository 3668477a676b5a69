// The offers that stand in a market. They're kept in two shapes, which only this file relates:
// `values` finds an offer by its two people, and `roster` finds the offers of one person.

import ./refusals { BadOffer }
import ./roster { Roster }
import ./swap { Handover }

// The giver's item suits the receiver, and handing it over is worth `value`.
pub data Offer { giver: Text, receiver: Text, value: u32 = 1 }

// `values` has each offer's value, by its giver and receiver.
pub type OfferBook { pub readonly values: Map<(Text, Text), u32>, roster: Roster }
  claim are_in_step(@values, @roster, @values.size)

// The offer at position `at` has the roster's mentions `2 * at`, of its giver, and `2 * at + 1`, of
// its receiver. This says so of the first `count` offers, and that there's no other mention.
spec fn are_in_step(values: Map<(Text, Text), u32>, roster: Roster, count: Int) -> Bool {
  count <= values.size and roster.mention_count() == 2 * count and every at in 0..count {
    roster.is_mention_of(2 * at, values.key_at(at).0)
      and roster.is_mention_of(2 * at + 1, values.key_at(at).1)
  }
}

pub fn OfferBook.new(offers: [Offer]) -> OfferBook fails BadOffer {
  claim succeeds == are_consistent(offers)
  claim if succeeds { are_values_of(result.values, offers) }
  claim if succeeds {
    every person: Text { result.has_named(person) == is_named_in(person, offers) }
  }

  values = values_of(offers)
  var roster = Roster.new()
  spec var count = 0
  for (giver, receiver), _ in values {
    invariant count + _rest.size() == values.size
    invariant are_in_step(values, roster, count)
    invariant every person: Text {
      if roster.has(person) { is_named_in(person, offers) }
    }

    spec count += 1
    roster.push_mention(giver)
    roster.push_mention(receiver)
  }

  OfferBook { values, roster }
}

// Whether an offer has ever named this person, even if it has since ended.
pub fn OfferBook.has_named(self, person: Str) -> Bool { @roster.has(person) }

// The numbers of the giver and the receiver of the offer at this position.
pub fn OfferBook.people_at(self, at: Size) -> (u32, u32) {
  (@roster.number_at(2 * at), @roster.number_at(2 * at + 1))
}

// Adds an offer, or gives one that stands its new value.
pub fn OfferBook.set(edit self, offer: Offer) {
  claim every pair: (Text, Text) {
    @values.get(pair)
      == if pair == (offer.giver, offer.receiver) { offer.value } else { (old @values).get(pair) }
  }

  claim every person: Text {
    @has_named(person)
      == ((old self).has_named(person) or person == offer.giver or person == offer.receiver)
  }

  if @values.put((offer.giver, offer.receiver), offer.value) is none {
    @roster.push_mention(offer.giver)
    @roster.push_mention(offer.receiver)
  }
}

// Removes those of these offers that stand.
pub fn OfferBook.remove(edit self, offers: [Handover]) {
  claim every person: Text { @has_named(person) == (old self).has_named(person) }
  claim every pair: (Text, Text) {
    @values.get(pair)
      == if offers.any(offer => pair == (offer.giver, offer.receiver)) {
        none
      } else {
        (old @values).get(pair)
      }
  }

  for offer in offers {
    if @values.position((offer.giver, offer.receiver)) is some(at) { @remove_at(at) }
  }
}

// Removes every offer to or from a person.
pub fn OfferBook.remove_all_of(edit self, person: Str) {
  claim every other: Text { @has_named(other) == (old self).has_named(other) }
  claim every pair: (Text, Text) {
    @values.get(pair)
      == if pair.0 == person or pair.1 == person { none } else { (old @values).get(pair) }
  }

  while @roster.find_mention(person) is some(mention) {
    invariant every pair: (Text, Text) {
      pair.0 == person or pair.1 == person or @values.get(pair) == (old @values).get(pair)
    }

    @remove_at(mention / 2)
  }
}

// The last offer moves into the gap, and so do its two mentions.
fn OfferBook.remove_at(edit self, at: Size) {
  require at < @values.size
  claim every person: Text { @has_named(person) == (old self).has_named(person) }
  claim every pair: (Text, Text) {
    @values.get(pair)
      == if pair == (old @values).key_at(at) { none } else { (old @values).get(pair) }
  }

  @values.swap_remove(@values.key_at(at))
  @roster.swap_remove_mention(2 * at + 1)
  @roster.swap_remove_mention(2 * at)
}

pub fn values_of(offers: [Offer]) -> Map<(Text, Text), u32> fails BadOffer {
  claim succeeds == are_consistent(offers)
  claim if succeeds { are_values_of(result, offers) }
  claim if fails fault { fault.is_true_of(offers) }

  var values = Map<(Text, Text), u32>()
  for offer in offers {
    if offer.giver == offer.receiver { fail :to_self(offer) }

    // Choosing one of two values, or adding them up, would be a guess that changes the plan.
    value = values.get_or_insert((offer.giver, offer.receiver), offer.value)
    if value != offer.value { fail :conflicting_value(offer) }
  }

  values
}

pub spec fn is_named_in(person: Str, offers: [Offer]) -> Bool {
  any offer in offers { offer.giver == person or offer.receiver == person }
}

// Nobody has an offer to themselves, and no offer has two values.
pub spec fn are_consistent(offers: [Offer]) -> Bool {
  every a in offers {
    a.giver != a.receiver and every b in offers {
      a.giver != b.giver or a.receiver != b.receiver or a.value == b.value
    }
  }
}

pub spec fn are_values_of(values: Map<(Text, Text), u32>, offers: [Offer]) -> Bool {
  (every offer in offers { values.get((offer.giver, offer.receiver)) == offer.value })
    and every pair, _ in values {
      any offer in offers { pair == (offer.giver, offer.receiver) }
    }
}
