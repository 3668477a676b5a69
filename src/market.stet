// A market's state, the rules that every call keeps, and the calls that make or read one.

import ./budget { Budget, OutOfBudget, default_budget, needed_more_than, steps_paid }
import ./groups { find_groups }
import ./ledger { Booking, Ledger }
import ./listing { all_candidates, steps_per_member }
import ./offer_book { Offer, are_consistent, are_values_of, is_named_in, values_of }
import ./plan { Plan, are_separate, follows_the_rules, keeps_all }
import ./planner { budget_ran_out, propose, quality_is_true, search_finished }
import ./pool { Pool }
import ./refusals {
  BadOffer, CantTakeBack, ConfirmedTooLong, NotConfirmed, Refusal, UnknownPerson, WithdrawnPerson,
}
import ./relaxation { Relaxation }
import ./search { Search }
import ./swap { Handover, Swap }
import ./terms { Terms }

part market_changes, proofs/market

pub type Market { terms: Terms, ledger: Ledger, history: List<DoneSwap> }
  // Only offers that stand are kept, so no other can cost steps or give a swap a value.
  claim every (giver, receiver), _ in @terms.offers.values {
    not @terms.withdrawn.has(giver) and not @terms.withdrawn.has(receiver)
  }
  // Whoever withdraws, each swap that's still confirmed can take place.
  claim every person: Text {
    if @ledger.booking_of(person) is some(booking) { @terms.allows(booking.swap) }
  }
  // Nobody loses the right to withdraw, and no withdrawal is undone.
  claim every method {
    every person: Text {
      if (old @terms).knows(person) { @terms.knows(person) }
    }
  }
  claim every method except [add_offers, add_donor] {
    every person: Text { @terms.knows(person) == (old @terms).knows(person) }
  }
  claim every method {
    every person in old @terms.withdrawn { @terms.withdrawn.has(person) }
  }
  // No call breaks a confirmed swap whose people all remain. It stays until it's recorded as done.
  claim every method {
    every person: Text {
      if (old @ledger).booking_of(person) is some(booking)
          and (every other in booking.swap.people { not @terms.withdrawn.has(other) }) {
        (@ledger.booking_of(person) is some(now) and booking.is_kept_by(now.swap))
          or (@history.get(old @history.size) is some(done) and done.swap == booking.swap)
      }
    }
  }
  // Nothing changes a done swap's record.
  claim every method { (old @history).is_prefix_of(@history) }
  claim every method except [mark_done] { identical(@history, old @history) }
  // An offer that has ended comes back only by being added again.
  claim every method except [add_offers] {
    every pair, value in @terms.offers.values { (old @terms.offers.values).get(pair) == value }
  }
  claim every method except [set_limits] { @limits() == (old self).limits() }
  // A refused change leaves the market exactly as it was.
  claim every method {
    if fails { identical(self, old self) }
  }

// `value` is what the swap was worth when it was marked as done.
pub data DoneSwap { swap: Swap, value: Int }

// Both limits count people, including a chain's donor.
pub data Limits { longest_circle: Size, longest_chain: Size }

spec fn Limits.admit(self, swap: Swap) -> Bool {
  swap.people.size <= if swap.kind is :circle { @longest_circle } else { @longest_chain }
}

// Both limits count people, including a chain's donor. Chains have the same limit as circles unless
// `longest_chain` is given.
pub fn Market.new(
  offers: [Offer],
  longest_circle: Size,
  donors: [Text] = [],
  longest_chain: Size? = none,
) -> Market fails BadOffer {
  claim succeeds == are_consistent(offers)
  claim if succeeds {
    are_values_of(result.terms.offers.values, offers)
      and result.terms.longest_circle == longest_circle
      and result.terms.longest_chain == (longest_chain else longest_circle)
      and every person: Text { result.terms.donors.has(person) == donors.has(person) }
  }

  // These are the people who may withdraw.
  claim if succeeds {
    every person: Text {
      result.terms.knows(person) == (donors.has(person) or is_named_in(person, offers))
    }
  }

  claim if succeeds {
    result.terms.withdrawn.is_empty()
      and result.ledger.bookings.is_empty()
      and result.history.is_empty()
  }

  terms = Terms.new(offers, donors, longest_circle, longest_chain else longest_circle)
  Market { terms, ledger: Ledger.new(), history: [] }
}

// Searches for the most valuable plan that keeps the confirmed swaps. If the budget runs out, it
// returns the best that it found, and the plan's `quality` says so. Call it again after a
// withdrawal.
pub fn Market.plan(self, budget: Size = default_budget) -> Plan uses nothing {
  claim every swap in result.swaps { @terms.allows(swap) }
  claim every swap in result.swaps { @limits().admit(swap) }
  claim are_separate(result.swaps)
  claim keeps_all(result.swaps, @ledger)
  claim result.value == result.swaps.sum(swap => @terms.worth(swap))
  claim (result.quality is :best) == search_finished()
  claim result.quality is :best or budget_ran_out(budget)
  claim quality_is_true(result, @terms, @confirmed())
  claim steps_paid() <= budget

  // `Search.advance` is proved to pay for each round.
  claim never uses Relaxation.improve except [Search.advance]

  plan = propose(@terms, find_groups(@terms.offers), @ledger, budget)
  if not follows_the_rules(plan.swaps, @terms, @ledger) { panic("the search broke a rule") }
  plan
}

// Lists every new swap that could be confirmed now. A circle is listed once, and not once for each
// person that it could start from. Their number grows exponentially with the limits, and the call
// fails if the budget doesn't cover them all.
pub fn Market.candidates(self, budget: Size = default_budget) -> List<Swap> fails OutOfBudget {
  claim fails == Budget.spend failed _
  claim if fails { needed_more_than(budget - steps_paid()) }
  claim steps_paid() <= budget

  // The budget limits the size of the answer.
  claim if succeeds { 100 * result.sum(swap => swap.people.size) <= budget }

  pool = Pool.new(@terms, find_groups(@terms.offers), @ledger)
  var steps = Budget.new(budget)
  found = all_candidates(pool, edit steps)

  var swaps = List<Swap>()
  for id in 0..found.count() {
    invariant steps.left + steps_paid() == budget and not Budget.spend failed _
    invariant 100 * (swaps.sum(swap => swap.people.size) + found.members_from(id))
      <= budget - steps.left

    // If the swap continues a cut chain, the listing paid only for the new part.
    swap = pool.swap_of(found.kind(id), found.members(id), @ledger)
    steps.spend((swap.people.size - found.members(id).size) * steps_per_member)
    swaps.push(swap)
  }

  swaps
}

// Adds up the offers that a swap uses. Returns none if one of them doesn't stand.
pub fn Market.value_of(self, swap: Swap) -> Int? {
  claim if @terms.allows(swap) { result is not none }
  claim if result is some(total) { total == @terms.worth(swap) }

  @terms.value_of(swap)
}

// Lists the offers that stand, by giver and then receiver in byte order.
pub fn Market.offers(self) -> List<Offer> {
  claim every offer in result {
    @terms.offers.values.get((offer.giver, offer.receiver)) == offer.value
  }

  claim every (giver, receiver), value in @terms.offers.values {
    result.has(Offer { giver, receiver, value })
  }

  var offers = List<Offer>()
  for (giver, receiver), value in @terms.offers.values {
    offers.push(Offer { giver, receiver, value })
  }

  offers.sort_by(offer => (offer.giver[..], offer.receiver[..]))
  offers
}

// Lists the donors who haven't withdrawn, in byte order.
pub fn Market.donors(self) -> List<Text> {
  claim every person: Text {
    result.has(person) == (@terms.donors.has(person) and not @terms.withdrawn.has(person))
  }

  @terms.donors.difference(@terms.withdrawn).into_list().sorted()
}

pub fn Market.limits(self) -> Limits {
  claim result.longest_circle == @terms.longest_circle
  claim result.longest_chain == @terms.longest_chain

  Limits { longest_circle: @terms.longest_circle, longest_chain: @terms.longest_chain }
}

pub fn Market.confirmed(self) -> List<Swap> {
  claim are_separate(result)
  claim every swap in result {
    @terms.allows(swap) and every person in swap.people { @confirmed_for(person) == swap }
  }

  claim every person: Text {
    if @confirmed_for(person) is some(swap) { result.has(swap) }
  }

  @ledger.swaps()
}

pub fn Market.confirmed_for(self, person: Str) -> read Swap? {
  claim result == @ledger.booking_of(person)?.swap

  (try @ledger.booking_of(person)).swap
}

// Lists the swaps that were marked as done, oldest first.
pub fn Market.done(self) -> List<DoneSwap> {
  claim result == @history

  @history
}
