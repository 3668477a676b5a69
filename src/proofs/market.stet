// Lemmas, and rules that take more than one call to state. Nothing runs these functions.

part of market

// After a withdrawal, the chain can be confirmed with any permitted ending whose people are free.
pub fn cut_chain_can_go_on(edit market: Market, person: Str, longer: Swap)
    fails UnknownPerson | Refusal {
  claim if (old market).confirmed_for(person) is some(chain)
      and chain.kind is :chain
      and chain.people.find(person) is some(cut)
      and market.terms.knows(person)
      and market.terms.allows(longer)
      and longer.kind is :chain
      and chain.people[..cut].is_prefix_of(longer.people)
      and (every other in longer.people {
        chain.people.has(other) or (old market).confirmed_for(other) is none
      }) {
    succeeds and market.confirmed_for(longer.people[0]) == longer
  }

  market.withdraw(person)
  market.confirm(longer)
}

// A confirmed swap can still take place if only offers that aren't promised have ended.
proof fn promised_offers_suffice(before: Terms, after: Terms, ledger: Ledger, person: Text) {
  // An importer's proof passes strings of any length, and `booking_of` takes only real ones.
  require person.size <= Size.max_items()
  require identical(after, Terms { ..before, offers: after.offers })
  require every pair: (Text, Text) {
    if before.offers.values.has(pair) and is_promised(pair.0, pair.1, ledger) {
      after.offers.values.has(pair)
    }
  }

  claim if ledger.booking_of(person) is some(booking) and before.allows(booking.swap) {
    after.allows(booking.swap)
  }

  swap = ledger.booking_of(person)?.swap else return
  prove every other in swap.people { ledger.booking_of(other)?.swap == swap }
}

// Everyone in a swap is in one of its offers, so a donor is still known once their swap is done.
proof fn allowed_people_were_named(terms: Terms, swap: Swap) {
  claim if terms.allows(swap) {
    every person in swap.people { terms.offers.has_named(person) }
  }

  prove every (giver, receiver), _ in terms.offers.values {
    terms.offers.has_named(giver) and terms.offers.has_named(receiver)
  }
}
