// A market's offers, donors and limits, and which swaps they allow.

import ./offer_book { Offer, OfferBook, are_consistent, are_values_of, is_named_in }
import ./refusals { BadOffer, Refusal }
import ./swap { Kind, Swap }

// `donors` keeps people who have withdrawn, so that their chains are refused for that reason.
pub data Terms {
  offers: OfferBook,
  donors: Set<Text>,
  longest_circle: Size,
  longest_chain: Size,
  withdrawn: Set<Text> = Set(),
}

pub fn Terms.new(
  offers: [Offer],
  donors: [Text],
  longest_circle: Size,
  longest_chain: Size,
) -> Terms fails BadOffer {
  claim succeeds == are_consistent(offers)
  claim if succeeds {
    result.longest_circle == longest_circle
      and result.longest_chain == longest_chain
      and result.withdrawn.is_empty()
      and every person: Text { result.donors.has(person) == donors.has(person) }
  }

  claim if succeeds { are_values_of(result.offers.values, offers) }
  claim if succeeds {
    every person: Text {
      result.knows(person) == (donors.has(person) or is_named_in(person, offers))
    }
  }

  Terms { offers: OfferBook.new(offers), donors: Set.of(donors), longest_circle, longest_chain }
}

// Whether someone has ever been a donor or in an offer. A donor stops being one only when their
// swap is done, and so has been in an offer by then.
pub fn Terms.knows(self, person: Str) -> Bool { @offers.has_named(person) or @donors.has(person) }

// Ends these people's offers, and stops them being donors.
pub fn Terms.start_afresh(edit self, people: [Text]) {
  claim identical(self, Terms { ..old self, offers: @offers, donors: @donors })
  claim every person: Text { @offers.has_named(person) == (old @offers).has_named(person) }
  claim every person: Text {
    @donors.has(person) == ((old @donors).has(person) and not people.has(person))
  }

  claim every pair: (Text, Text) {
    @offers.values.get(pair)
      == if people.has(pair.0) or people.has(pair.1) {
        none
      } else {
        (old @offers.values).get(pair)
      }
  }

  for person in people {
    @donors.swap_remove(person)
    @offers.remove_all_of(person)
  }
}

spec fn are_distinct(people: [Text]) -> Bool {
  every j in 0..people.size {
    every i in 0..j { people[i] != people[j] }
  }
}

pub spec fn Terms.allows(self, swap: Swap) -> Bool {
  people = swap.people
  people.size >= 2
    and (every person in people { not @withdrawn.has(person) })
    and are_distinct(people)
    and (every i in 0..people.size - 1 { @offers.values.has((people[i], people[i + 1])) })
    and match swap.kind {
      :circle =>
        people.size <= @longest_circle and @offers.values.has((people[people.size - 1], people[0]))
      :chain => people.size <= @longest_chain and @donors.has(people[0])
    }
}

// Whether what a refusal says is true of a swap by itself.
pub spec fn Terms.bears_out(self, refusal: Refusal, swap: Swap) -> Bool {
  people = swap.people
  match refusal {
    :too_short => people.size < 2
    :too_long(limit) => people.size > limit
      and limit == if swap.kind is :circle { @longest_circle } else { @longest_chain }
    :not_a_donor(person) =>
      swap.kind is :chain and people.first() == person and not @donors.has(person)
    :withdrawn(person) => people.has(person) and @withdrawn.has(person)
    :takes_part_twice(person) => any at, other in people {
      other == person and people[..at].has(person)
    }
    :not_offered(giver, receiver) => not @offers.values.has((giver, receiver))
      and any at in 0..swap.giver_count() {
        people[at] == giver and (people.get(at + 1) else people[0]) == receiver
      }
  }
}

// Returns what's wrong with a swap, without regard to any other swap.
pub fn Terms.refusal(self, swap: Swap) -> Refusal? {
  claim (result is none) == @allows(swap)
  claim if result is some(refusal) { @bears_out(refusal, swap) }

  people = swap.people
  if people.size < 2 { return :too_short }
  if people.size > @longest(swap.kind) { return :too_long(@longest(swap.kind)) }
  if swap.kind is :chain and not @donors.has(people[0]) { return :not_a_donor(people[0]) }

  var seen = Set<Text>()
  for at, person in people {
    invariant every other: Text { seen.has(other) == people[..at].has(other) }
    invariant are_distinct(people[..at])

    if @withdrawn.has(person) { return :withdrawn(person) }
    if seen.has(person) { return :takes_part_twice(person) }
    seen.add(person)
  }

  for at in 0..swap.giver_count() {
    receiver = people[swap.after(at)]
    if not @offers.values.has((people[at], receiver)) { return :not_offered(people[at], receiver) }
  }

  none
}

fn Terms.longest(self, kind: Kind) -> Size {
  match kind {
    :circle => @longest_circle
    :chain => @longest_chain
  }
}

// Adds up the offers that a swap uses. Returns none if one of its handovers wasn't offered.
pub fn Terms.value_of(self, swap: Swap) -> Int? {
  claim (result is not none) == every handover in swap.handovers() {
    @offers.values.has((handover.giver, handover.receiver))
  }

  claim if result is some(total) { total == @worth(swap) }

  var total = 0
  for done, handover in swap.handovers() {
    invariant total == range_list(0, done).sum(at => @worth_of_gift(swap.people, at))

    total += try @offers.values.get((handover.giver, handover.receiver))
  }

  total
}

// Everyone gives, except the last person of a chain.
pub spec fn Terms.worth(self, swap: Swap) -> Int {
  givers = if swap.kind is :circle { swap.people.size } else { swap.people.size - 1 }
  range_list(0, givers).sum(at => @worth_of_gift(swap.people, at))
}

// The offer from the person at this position to the next, or from the last to the first.
spec fn Terms.worth_of_gift(self, people: [Text], at: Int) -> Int {
  giver = people.get(at) else return 0
  @offers.values.get((giver, people.get(at + 1) else people[0])) else 0
}
