// The calls that change a market. Each also keeps the claims on `Market`.

part of market

// Adds all of the offers, or none. One that already stands takes the new value, even in a confirmed
// swap.
pub fn Market.add_offers(edit self, offers: [Offer]) fails BadOffer | WithdrawnPerson {
  claim succeeds
    == (are_consistent(offers)
      and every person in @terms.withdrawn { not is_named_in(person, offers) })
  claim if fails BadOffer(fault) { fault.is_true_of(offers) }
  claim if fails WithdrawnPerson(person) {
    @terms.withdrawn.has(person.name) and is_named_in(person.name, offers)
  }

  claim if succeeds {
    every offer in offers {
      @terms.offers.values.get((offer.giver, offer.receiver)) == offer.value
    }
  }

  claim every pair: (Text, Text) {
    @terms.offers.values.get(pair) == (old @terms.offers.values).get(pair)
      or any offer in offers { pair == (offer.giver, offer.receiver) }
  }

  claim if succeeds {
    every person: Text {
      @terms.knows(person) == ((old @terms).knows(person) or is_named_in(person, offers))
    }
  }

  claim identical(@terms, Terms { ..old @terms, offers: @terms.offers })
  claim identical(@ledger, old @ledger)

  _ = values_of(offers)  // This refuses what `Market.new` would.
  for offer in offers {
    if @terms.withdrawn.has(offer.giver) { fail WithdrawnPerson { name: offer.giver } }
    if @terms.withdrawn.has(offer.receiver) { fail WithdrawnPerson { name: offer.receiver } }
  }

  for offer in offers { @terms.offers.set(offer) }
}

// Lets a person start a chain. They may be new, or a donor already.
pub fn Market.add_donor(edit self, person: Str) fails WithdrawnPerson {
  claim fails == @terms.withdrawn.has(person)
  claim if fails refusal { refusal.name == person }
  claim if succeeds {
    every other: Text {
      @terms.donors.has(other) == (other == person or (old @terms.donors).has(other))
        and @terms.knows(other) == (other == person or (old @terms).knows(other))
    }
  }

  claim identical(@terms, Terms { ..old @terms, donors: @terms.donors })
  claim identical(@ledger, old @ledger)

  if @terms.withdrawn.has(person) { fail WithdrawnPerson { name: person } }

  @terms.donors.add(person)
}

// Takes back all of the offers, or none. Naming one twice is harmless.
pub fn Market.take_back(edit self, offers: [Handover]) fails CantTakeBack {
  claim succeeds == every offer in offers {
    (old @terms.offers.values).has((offer.giver, offer.receiver))
      and not is_promised(offer.giver, offer.receiver, @ledger)
  }

  claim if fails refusal {
    match refusal {
      :not_standing(offer) =>
        offers.has(offer) and not @terms.offers.values.has((offer.giver, offer.receiver))
      :in_confirmed_swap(offer) =>
        offers.has(offer) and is_promised(offer.giver, offer.receiver, @ledger)
    }
  }

  claim if succeeds {
    every offer in offers { not @terms.offers.values.has((offer.giver, offer.receiver)) }
  }

  claim every pair: (Text, Text) {
    @terms.offers.values.get(pair) == (old @terms.offers.values).get(pair)
      or any offer in offers { pair == (offer.giver, offer.receiver) }
  }

  claim identical(@terms, Terms { ..old @terms, offers: @terms.offers })
  claim identical(@ledger, old @ledger)

  for offer in offers {
    if not @terms.offers.values.has((offer.giver, offer.receiver)) { fail :not_standing(offer) }
    if @ledger.has_handover(offer.giver, offer.receiver) { fail :in_confirmed_swap(offer) }
  }

  @terms.offers.remove(offers)

  prove every person: Text {
    if @ledger.booking_of(person) is some(booking) { @terms.allows(booking.swap) }
  } by {
    promised_offers_suffice(old @terms, @terms, @ledger, person)
  }
}

spec fn is_promised(giver: Str, receiver: Str, ledger: Ledger) -> Bool {
  swap = ledger.booking_of(giver)?.swap else return false
  any at in 0..swap.giver_count() {
    swap.people[at] == giver and (swap.people.get(at + 1) else swap.people[0]) == receiver
  }
}

// Sets the limits that are given, and leaves any other as it is. If a confirmed swap would be over
// its new limit, neither changes: that swap could neither take place nor be released.
pub fn Market.set_limits(edit self, longest_circle: Size? = none, longest_chain: Size? = none)
    fails ConfirmedTooLong {
  spec wanted = Limits {
    longest_circle: longest_circle else old @terms.longest_circle,
    longest_chain: longest_chain else old @terms.longest_chain,
  }

  claim succeeds == every swap in (old self).confirmed() { wanted.admit(swap) }
  claim if succeeds { @limits() == wanted }
  claim if fails refusal {
    @confirmed().has(refusal.swap)
      and refusal.swap.people.size > refusal.limit
      and refusal.limit == if refusal.swap.kind is :circle { longest_circle } else { longest_chain }
  }

  // No offer, donor, withdrawal, confirmed swap or done swap changes.
  claim identical(self, Market { ..old self, terms: @terms })
  claim identical(@terms, Terms {
    ..old @terms,
    longest_circle: @terms.longest_circle,
    longest_chain: @terms.longest_chain,
  })

  if longest_circle is some(limit) and @ledger.swap_longer_than(:circle, limit) is some(swap) {
    fail ConfirmedTooLong { swap, limit }
  }

  if longest_chain is some(limit) and @ledger.swap_longer_than(:chain, limit) is some(swap) {
    fail ConfirmedTooLong { swap, limit }
  }

  @terms.longest_circle = longest_circle else @terms.longest_circle
  @terms.longest_chain = longest_chain else @terms.longest_chain
}

// Fixes a swap, so that every later plan has it. It needn't come from a plan, and confirming it
// twice is harmless. But a chain that a withdrawal has cut can't be continued once it's confirmed
// again, even as it stands.
pub fn Market.confirm(edit self, swap: Swap) fails Refusal {
  claim succeeds
    == (@terms.allows(swap) and every person in swap.people {
      if (old @ledger).booking_of(person) is some(booking) { booking.is_kept_by(swap) }
    })

  // The reason that's given is a true one.
  claim if fails refusal {
    @terms.bears_out(refusal, swap)
      or (refusal is :takes_part_twice(person)
        and swap.people.has(person)
        and @ledger.booking_of(person) is some(booking)
        and not booking.is_kept_by(swap))
  }

  claim identical(@terms, old @terms)
  claim if succeeds {
    every person in swap.people {
      @ledger.booking_of(person) == Booking { swap, is_open: false }
    }
  }

  // Everyone outside the swap is left exactly as they were.
  claim every other: Text {
    swap.people.has(other) or @ledger.booking_of(other) == (old @ledger).booking_of(other)
  }

  // A whole swap isn't compared again for each of its people.
  claim Booking.is_kept_by.calls.size <= 2

  if @terms.refusal(swap) is some(refusal) { fail refusal }
  if @ledger.first_clash(swap) is some(person) { fail :takes_part_twice(person) }

  @ledger.book(Booking { swap })
}

// Records that a confirmed swap's items have changed hands. Its people's offers all end, and none
// of them is a donor any longer.
pub fn Market.mark_done(edit self, swap: Swap) fails NotConfirmed {
  claim succeeds == any person in swap.people { (old self).confirmed_for(person) == swap }
  claim if fails refusal { refusal.swap == swap }
  claim if succeeds {
    @history.size == old @history.size + 1
      and @history.last() is some(done)
      and done.swap == swap
      and done.value == (old @terms).worth(swap)
  }

  // Its people start afresh, and everyone else is left as they were.
  claim if succeeds {
    every person: Text {
      if swap.people.has(person) {
        @ledger.booking_of(person) is none and not @terms.donors.has(person)
      } else {
        @ledger.booking_of(person) == (old @ledger).booking_of(person)
          and @terms.donors.has(person) == (old @terms.donors).has(person)
      }
    }
  }

  claim if succeeds {
    every pair: (Text, Text) {
      @terms.offers.values.has(pair)
        == ((old @terms.offers.values).has(pair)
          and not swap.people.has(pair.0)
          and not swap.people.has(pair.1))
    }
  }

  claim identical(@terms, Terms { ..old @terms, offers: @terms.offers, donors: @terms.donors })

  first = swap.people.first() else fail NotConfirmed { swap }
  if @confirmed_for(first) != swap { fail NotConfirmed { swap } }

  proof allowed_people_were_named(@terms, swap)

  value = @value_of(swap) else panic("a confirmed swap uses only offers")
  @history.push(DoneSwap { swap, value })
  _ = @ledger.release(first)
  @terms.start_afresh(swap.people)
}

// Takes a person out of every later plan, and ends their offers. If they were in a confirmed
// circle, it's released. If they were in a confirmed chain, the handovers before them stay
// confirmed, and a plan may continue the chain from there. So a swap that has taken place has to be
// marked as done first.
pub fn Market.withdraw(edit self, person: Str) fails UnknownPerson {
  claim succeeds == @terms.knows(person)
  claim if fails refusal { refusal.name == person }
  claim if succeeds {
    @terms.withdrawn.has(person) and @confirmed_for(person) is none
  }

  claim every other: Text {
    other == person or @terms.withdrawn.has(other) == (old @terms.withdrawn).has(other)
  }

  // Their offers end, and nobody else's do.
  claim if succeeds {
    every pair: (Text, Text) {
      @terms.offers.values.get(pair)
        == if pair.0 == person or pair.1 == person {
          none
        } else {
          (old @terms.offers.values).get(pair)
        }
    }
  }

  claim identical(@terms, Terms {
    ..old @terms,
    offers: @terms.offers,
    withdrawn: @terms.withdrawn,
  })

  // Other people's swaps are untouched.
  claim every other: Text {
    if (old @ledger).booking_of(other) is some(booking) and not booking.swap.people.has(person) {
      @ledger.booking_of(other) == booking
    }
  }

  // Nobody is given a swap that they didn't confirm.
  claim every other: Text {
    if (old self).confirmed_for(other) is none { @confirmed_for(other) is none }
  }

  // This person's circle is released whole.
  claim if succeeds and (old self).confirmed_for(person) is some(swap) and swap.kind is :circle {
    every other in swap.people { @confirmed_for(other) is none }
  }

  // Their chain keeps the handovers before them, and may be continued. The people after them are
  // released, and so is a donor who is left alone.
  claim if succeeds and (old self).confirmed_for(person) is some(swap) and swap.kind is :chain {
    swap.people.find(person) is some(cut) and every at, other in swap.people {
      if at < cut and cut >= 2 {
        @ledger.booking_of(other) is some(left)
          and left.is_open
          and left.swap.kind is :chain
          and left.swap.people == swap.people[..cut]
      } else {
        @confirmed_for(other) is none
      }
    }
  }

  // A misspelled name would otherwise leave the real person in the plan.
  if not @terms.knows(person) { fail UnknownPerson { name: person } }

  @terms.withdrawn.add(person)
  @terms.offers.remove_all_of(person)

  // The swaps that they weren't in can still take place.
  prove every other: Text {
    if @ledger.booking_of(other) is some(booking) and not booking.swap.people.has(person) {
      @terms.allows(booking.swap)
    }
  }

  broken = @ledger.release(person) else return
  swap = broken.part_before(person) else return

  // So can the part of their chain that comes before them.
  prove @terms.allows(swap)
  @ledger.book(Booking { swap, is_open: true })
}
