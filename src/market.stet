// A market's state: its terms, what has been confirmed and who has withdrawn.

import ./budget { Budget, OutOfBudget, default_budget, needed_more_than, steps_paid }
import ./groups { find_groups }
import ./ledger { Booking, Ledger }
import ./listing { all_candidates, steps_per_member }
import ./offer_book { Offer, are_consistent, are_values_of, is_named_in, values_of }
import ./plan { Plan, are_separate, follows_the_rules, keeps_all }
import ./planner { budget_ran_out, propose, quality_is_true, search_finished }
import ./pool { Pool }
import ./refusals {
  BadOffer, CantTakeBack, ConfirmedTooLong, NotConfirmed, Refusal, UnknownPerson, WithdrawnPerson,
}
import ./relaxation { Relaxation }
import ./search { Search }
import ./swap { Handover, Swap }
import ./terms { Terms }

part proofs/market

pub type Market { terms: Terms, ledger: Ledger, history: List<DoneSwap> }
  // Only offers that stand are kept, so no other can cost steps or give a swap a value.
  claim every (giver, receiver), _ in @terms.offers.values {
    not @terms.withdrawn.has(giver) and not @terms.withdrawn.has(receiver)
  }
  // Whoever withdraws, each swap that's still confirmed can take place.
  claim every person: Text {
    if @ledger.booking_of(person) is some(booking) { @terms.allows(booking.swap) }
  }
  // Nobody loses the right to withdraw, and no withdrawal is undone.
  claim every method {
    every person: Text {
      if (old @terms).knows(person) { @terms.knows(person) }
    }
  }
  claim every method except [add_offers, add_donor] {
    every person: Text { @terms.knows(person) == (old @terms).knows(person) }
  }
  claim every method {
    every person in old @terms.withdrawn { @terms.withdrawn.has(person) }
  }
  // No call breaks a confirmed swap whose people all remain. It stays until it's recorded as done.
  claim every method {
    every person: Text {
      if (old @ledger).booking_of(person) is some(booking)
          and (every other in booking.swap.people { not @terms.withdrawn.has(other) }) {
        (@ledger.booking_of(person) is some(now) and booking.is_kept_by(now.swap))
          or (@history.get(old @history.size) is some(done) and done.swap == booking.swap)
      }
    }
  }
  // Nothing changes a done swap's record.
  claim every method { (old @history).is_prefix_of(@history) }
  claim every method except [mark_done] { identical(@history, old @history) }
  // An offer that has ended comes back only by being added again.
  claim every method except [add_offers] {
    every pair, value in @terms.offers.values { (old @terms.offers.values).get(pair) == value }
  }
  claim every method except [set_limits] { @limits() == (old self).limits() }
  // A refused change leaves the market exactly as it was.
  claim every method {
    if fails { identical(self, old self) }
  }

// `value` is what the swap was worth when it was marked as done.
pub data DoneSwap { swap: Swap, value: Int }

// Both limits count people, including a chain's donor.
pub data Limits { longest_circle: Size, longest_chain: Size }

spec fn Limits.admit(self, swap: Swap) -> Bool {
  swap.people.size <= if swap.kind is :circle { @longest_circle } else { @longest_chain }
}

// Both limits count people, including a chain's donor. Chains have the same limit as circles unless
// `longest_chain` is given.
pub fn Market.new(
  offers: [Offer],
  longest_circle: Size,
  donors: [Text] = [],
  longest_chain: Size? = none,
) -> Market fails BadOffer {
  claim succeeds == are_consistent(offers)
  claim if succeeds {
    are_values_of(result.terms.offers.values, offers)
      and result.terms.longest_circle == longest_circle
      and result.terms.longest_chain == (longest_chain else longest_circle)
      and every person: Text { result.terms.donors.has(person) == donors.has(person) }
  }

  // These are the people who may withdraw.
  claim if succeeds {
    every person: Text {
      result.terms.knows(person) == (donors.has(person) or is_named_in(person, offers))
    }
  }

  claim if succeeds {
    result.terms.withdrawn.is_empty()
      and result.ledger.bookings.is_empty()
      and result.history.is_empty()
  }

  terms = Terms.new(offers, donors, longest_circle, longest_chain else longest_circle)
  Market { terms, ledger: Ledger.new(), history: [] }
}

// Searches for the most valuable plan that keeps the confirmed swaps. If the budget runs out, it
// returns the best that it found, and the plan's `quality` says so. Call it again after a
// withdrawal.
pub fn Market.plan(self, budget: Size = default_budget) -> Plan uses nothing {
  claim every swap in result.swaps { @terms.allows(swap) }
  claim every swap in result.swaps { @limits().admit(swap) }
  claim are_separate(result.swaps)
  claim keeps_all(result.swaps, @ledger)
  claim result.value == result.swaps.sum(swap => @terms.worth(swap))
  claim (result.quality is :best) == search_finished()
  claim result.quality is :best or budget_ran_out(budget)
  claim quality_is_true(result, @terms, @confirmed())
  claim steps_paid() <= budget

  // `Search.advance` is proved to pay for each round.
  claim never uses Relaxation.improve except [Search.advance]

  plan = propose(@terms, find_groups(@terms.offers), @ledger, budget)
  if not follows_the_rules(plan.swaps, @terms, @ledger) { panic("the search broke a rule") }
  plan
}

// Lists every new swap that could be confirmed now. A circle is listed once, and not once for each
// person that it could start from. Their number grows exponentially with the limits, and the call
// fails if the budget doesn't cover them all.
pub fn Market.candidates(self, budget: Size = default_budget) -> List<Swap> fails OutOfBudget {
  claim fails == Budget.spend failed _
  claim if fails { needed_more_than(budget - steps_paid()) }
  claim steps_paid() <= budget

  // The budget limits the size of the answer.
  claim if succeeds { 100 * result.sum(swap => swap.people.size) <= budget }

  pool = Pool.new(@terms, find_groups(@terms.offers), @ledger)
  var steps = Budget.new(budget)
  found = all_candidates(pool, edit steps)

  var swaps = List<Swap>()
  for id in 0..found.count() {
    invariant steps.left + steps_paid() == budget and not Budget.spend failed _
    invariant 100 * (swaps.sum(swap => swap.people.size) + found.members_from(id))
      <= budget - steps.left

    // If the swap continues a cut chain, the listing paid only for the new part.
    swap = pool.swap_of(found.kind(id), found.members(id), @ledger)
    steps.spend((swap.people.size - found.members(id).size) * steps_per_member)
    swaps.push(swap)
  }

  swaps
}

// Adds up the offers that a swap uses. Returns none if one of them doesn't stand.
pub fn Market.value_of(self, swap: Swap) -> Int? {
  claim if @terms.allows(swap) { result is not none }
  claim if result is some(total) { total == @terms.worth(swap) }

  @terms.value_of(swap)
}

// Lists the offers that stand, by giver and then receiver in byte order.
pub fn Market.offers(self) -> List<Offer> {
  claim every offer in result {
    @terms.offers.values.get((offer.giver, offer.receiver)) == offer.value
  }

  claim every (giver, receiver), value in @terms.offers.values {
    result.has(Offer { giver, receiver, value })
  }

  var offers = List<Offer>()
  for (giver, receiver), value in @terms.offers.values {
    offers.push(Offer { giver, receiver, value })
  }

  offers.sort_by(offer => (offer.giver[..], offer.receiver[..]))
  offers
}

// Lists the donors who haven't withdrawn, in byte order.
pub fn Market.donors(self) -> List<Text> {
  claim every person: Text {
    result.has(person) == (@terms.donors.has(person) and not @terms.withdrawn.has(person))
  }

  @terms.donors.difference(@terms.withdrawn).into_list().sorted()
}

pub fn Market.limits(self) -> Limits {
  claim result.longest_circle == @terms.longest_circle
  claim result.longest_chain == @terms.longest_chain

  Limits { longest_circle: @terms.longest_circle, longest_chain: @terms.longest_chain }
}

pub fn Market.confirmed(self) -> List<Swap> {
  claim are_separate(result)
  claim every swap in result {
    @terms.allows(swap) and every person in swap.people { @confirmed_for(person) == swap }
  }

  claim every person: Text {
    if @confirmed_for(person) is some(swap) { result.has(swap) }
  }

  @ledger.swaps()
}

pub fn Market.confirmed_for(self, person: Str) -> read Swap? {
  claim result == @ledger.booking_of(person)?.swap

  (try @ledger.booking_of(person)).swap
}

// Lists the swaps that were marked as done, oldest first.
pub fn Market.done(self) -> List<DoneSwap> {
  claim result == @history

  @history
}

// Adds all of the offers, or none. One that already stands takes the new value, even in a confirmed
// swap.
pub fn Market.add_offers(edit self, offers: [Offer]) fails BadOffer | WithdrawnPerson {
  claim succeeds
    == (are_consistent(offers)
      and every person in @terms.withdrawn { not is_named_in(person, offers) })
  claim if fails BadOffer(fault) { fault.is_true_of(offers) }
  claim if fails WithdrawnPerson(person) {
    @terms.withdrawn.has(person.name) and is_named_in(person.name, offers)
  }

  claim if succeeds {
    every offer in offers {
      @terms.offers.values.get((offer.giver, offer.receiver)) == offer.value
    }
  }

  claim every pair: (Text, Text) {
    @terms.offers.values.get(pair) == (old @terms.offers.values).get(pair)
      or any offer in offers { pair == (offer.giver, offer.receiver) }
  }

  claim if succeeds {
    every person: Text {
      @terms.knows(person) == ((old @terms).knows(person) or is_named_in(person, offers))
    }
  }

  claim identical(@terms, Terms { ..old @terms, offers: @terms.offers })
  claim identical(@ledger, old @ledger)

  _ = values_of(offers)  // This refuses what `Market.new` would.
  for offer in offers {
    if @terms.withdrawn.has(offer.giver) { fail WithdrawnPerson { name: offer.giver } }
    if @terms.withdrawn.has(offer.receiver) { fail WithdrawnPerson { name: offer.receiver } }
  }

  for count, offer in offers {
    invariant every other in offers[..count] {
      @terms.offers.values.get((other.giver, other.receiver)) == other.value
    }

    @terms.offers.set(offer)
  }
}

// Lets a person start a chain. They may be new, or a donor already.
pub fn Market.add_donor(edit self, person: Str) fails WithdrawnPerson {
  claim fails == @terms.withdrawn.has(person)
  claim if fails refusal { refusal.name == person }
  claim if succeeds {
    every other: Text {
      @terms.donors.has(other) == (other == person or (old @terms.donors).has(other))
        and @terms.knows(other) == (other == person or (old @terms).knows(other))
    }
  }

  claim identical(@terms, Terms { ..old @terms, donors: @terms.donors })
  claim identical(@ledger, old @ledger)

  if @terms.withdrawn.has(person) { fail WithdrawnPerson { name: person } }

  @terms.donors.add(person)
}

// Takes back all of the offers, or none. Naming one twice is harmless.
pub fn Market.take_back(edit self, offers: [Handover]) fails CantTakeBack {
  claim succeeds == every offer in offers {
    (old @terms.offers.values).has((offer.giver, offer.receiver))
      and not is_promised(offer.giver, offer.receiver, @ledger)
  }

  claim if fails refusal {
    match refusal {
      :not_standing(offer) =>
        offers.has(offer) and not @terms.offers.values.has((offer.giver, offer.receiver))
      :in_confirmed_swap(offer) =>
        offers.has(offer) and is_promised(offer.giver, offer.receiver, @ledger)
    }
  }

  claim if succeeds {
    every offer in offers { not @terms.offers.values.has((offer.giver, offer.receiver)) }
  }

  claim every pair: (Text, Text) {
    @terms.offers.values.get(pair) == (old @terms.offers.values).get(pair)
      or any offer in offers { pair == (offer.giver, offer.receiver) }
  }

  claim identical(@terms, Terms { ..old @terms, offers: @terms.offers })
  claim identical(@ledger, old @ledger)

  for offer in offers {
    if not @terms.offers.values.has((offer.giver, offer.receiver)) { fail :not_standing(offer) }
    if @ledger.has_handover(offer.giver, offer.receiver) { fail :in_confirmed_swap(offer) }
  }

  @terms.offers.remove(offers)

  prove every person: Text {
    if @ledger.booking_of(person) is some(booking) { @terms.allows(booking.swap) }
  } by {
    promised_offers_suffice(old @terms, @terms, @ledger, person)
  }
}

spec fn is_promised(giver: Str, receiver: Str, ledger: Ledger) -> Bool {
  swap = ledger.booking_of(giver)?.swap else return false
  any at in 0..swap.giver_count() {
    swap.people[at] == giver and (swap.people.get(at + 1) else swap.people[0]) == receiver
  }
}

// Sets the limits that are given, and leaves any other as it is. If a confirmed swap would be over
// its new limit, neither changes: that swap could neither take place nor be released.
pub fn Market.set_limits(edit self, longest_circle: Size? = none, longest_chain: Size? = none)
    fails ConfirmedTooLong {
  spec wanted = Limits {
    longest_circle: longest_circle else old @terms.longest_circle,
    longest_chain: longest_chain else old @terms.longest_chain,
  }

  claim succeeds == every swap in (old self).confirmed() { wanted.admit(swap) }
  claim if succeeds { @limits() == wanted }
  claim if fails refusal {
    @confirmed().has(refusal.swap)
      and refusal.swap.people.size > refusal.limit
      and refusal.limit == if refusal.swap.kind is :circle { longest_circle } else { longest_chain }
  }

  // No offer, donor, withdrawal, confirmed swap or done swap changes.
  claim identical(self, Market { ..old self, terms: @terms })
  claim identical(@terms, Terms {
    ..old @terms,
    longest_circle: @terms.longest_circle,
    longest_chain: @terms.longest_chain,
  })

  if longest_circle is some(limit) and @ledger.swap_longer_than(:circle, limit) is some(swap) {
    fail ConfirmedTooLong { swap, limit }
  }

  if longest_chain is some(limit) and @ledger.swap_longer_than(:chain, limit) is some(swap) {
    fail ConfirmedTooLong { swap, limit }
  }

  @terms.longest_circle = longest_circle else @terms.longest_circle
  @terms.longest_chain = longest_chain else @terms.longest_chain
}

// Fixes a swap, so that every later plan has it. It needn't come from a plan, and confirming it
// twice is harmless. But a chain that a withdrawal has cut can't be continued once it's confirmed
// again, even as it stands.
pub fn Market.confirm(edit self, swap: Swap) fails Refusal {
  claim succeeds
    == (@terms.allows(swap) and every person in swap.people {
      if (old @ledger).booking_of(person) is some(booking) { booking.is_kept_by(swap) }
    })

  // The reason that's given is a true one.
  claim if fails refusal {
    @terms.bears_out(refusal, swap)
      or (refusal is :takes_part_twice(person)
        and swap.people.has(person)
        and @ledger.booking_of(person) is some(booking)
        and not booking.is_kept_by(swap))
  }

  claim identical(@terms, old @terms)
  claim if succeeds {
    every person in swap.people {
      @ledger.booking_of(person) == Booking { swap, is_open: false }
    }
  }

  // Everyone outside the swap is left exactly as they were.
  claim every other: Text {
    swap.people.has(other) or @ledger.booking_of(other) == (old @ledger).booking_of(other)
  }

  // A whole swap isn't compared again for each of its people.
  claim Booking.is_kept_by.calls.size <= 2

  if @terms.refusal(swap) is some(refusal) { fail refusal }
  if @ledger.first_clash(swap) is some(person) { fail :takes_part_twice(person) }

  @ledger.book(Booking { swap })
}

// Records that a confirmed swap's items have changed hands. Its people's offers all end, and none
// of them is a donor any longer.
pub fn Market.mark_done(edit self, swap: Swap) fails NotConfirmed {
  claim succeeds == any person in swap.people { (old self).confirmed_for(person) == swap }
  claim if fails refusal { refusal.swap == swap }
  claim if succeeds {
    @history.size == old @history.size + 1
      and @history.last() is some(done)
      and done.swap == swap
      and done.value == (old @terms).worth(swap)
  }

  // Its people start afresh, and everyone else is left as they were.
  claim if succeeds {
    every person: Text {
      if swap.people.has(person) {
        @ledger.booking_of(person) is none and not @terms.donors.has(person)
      } else {
        @ledger.booking_of(person) == (old @ledger).booking_of(person)
          and @terms.donors.has(person) == (old @terms.donors).has(person)
      }
    }
  }

  claim if succeeds {
    every pair: (Text, Text) {
      @terms.offers.values.has(pair)
        == ((old @terms.offers.values).has(pair)
          and not swap.people.has(pair.0)
          and not swap.people.has(pair.1))
    }
  }

  claim identical(@terms, Terms { ..old @terms, offers: @terms.offers, donors: @terms.donors })

  first = swap.people.first() else fail NotConfirmed { swap }
  if @confirmed_for(first) != swap { fail NotConfirmed { swap } }

  proof allowed_people_were_named(@terms, swap)

  value = @value_of(swap) else panic("a confirmed swap uses only offers")
  @history.push(DoneSwap { swap, value })
  _ = @ledger.release(first)
  @terms.start_afresh(swap.people)
}

// Takes a person out of every later plan, and ends their offers. If they were in a confirmed
// circle, it's released. If they were in a confirmed chain, the handovers before them stay
// confirmed, and a plan may continue the chain from there. So a swap that has taken place has to be
// marked as done first.
pub fn Market.withdraw(edit self, person: Str) fails UnknownPerson {
  claim succeeds == @terms.knows(person)
  claim if fails refusal { refusal.name == person }
  claim if succeeds {
    @terms.withdrawn.has(person) and @confirmed_for(person) is none
  }

  claim every other: Text {
    other == person or @terms.withdrawn.has(other) == (old @terms.withdrawn).has(other)
  }

  // Their offers end, and nobody else's do.
  claim if succeeds {
    every pair: (Text, Text) {
      @terms.offers.values.get(pair)
        == if pair.0 == person or pair.1 == person {
          none
        } else {
          (old @terms.offers.values).get(pair)
        }
    }
  }

  claim identical(@terms, Terms {
    ..old @terms,
    offers: @terms.offers,
    withdrawn: @terms.withdrawn,
  })

  // Other people's swaps are untouched.
  claim every other: Text {
    if (old @ledger).booking_of(other) is some(booking) and not booking.swap.people.has(person) {
      @ledger.booking_of(other) == booking
    }
  }

  // Nobody is given a swap that they didn't confirm.
  claim every other: Text {
    if (old self).confirmed_for(other) is none { @confirmed_for(other) is none }
  }

  // This person's circle is released whole.
  claim if succeeds and (old self).confirmed_for(person) is some(swap) and swap.kind is :circle {
    every other in swap.people { @confirmed_for(other) is none }
  }

  // Their chain keeps the handovers before them, and may be continued. The people after them are
  // released, and so is a donor who is left alone.
  claim if succeeds and (old self).confirmed_for(person) is some(swap) and swap.kind is :chain {
    swap.people.find(person) is some(cut) and every at, other in swap.people {
      if at < cut and cut >= 2 {
        @ledger.booking_of(other) is some(left)
          and left.is_open
          and left.swap.kind is :chain
          and left.swap.people == swap.people[..cut]
      } else {
        @confirmed_for(other) is none
      }
    }
  }

  // A misspelled name would otherwise leave the real person in the plan.
  if not @terms.knows(person) { fail UnknownPerson { name: person } }

  @terms.withdrawn.add(person)
  @terms.offers.remove_all_of(person)
  broken = @ledger.release(person) else return
  if part_before(broken, person) is some(swap) { @ledger.book(Booking { swap, is_open: true }) }
}

// Returns as much of a swap as can take place without one of its people.
fn part_before(swap: Swap, person: Str) -> Swap? {
  if swap.kind is :chain and swap.people.find(person) is some(at) and at >= 2 {
    return Swap.chain(swap.people[..at])
  }

  none
}
