// A plan, and the check that each one passes before a caller sees it.

import ./ledger { Ledger }
import ./swap { Swap }
import ./terms { Terms }

// `best` says that the search finished, so no plan that keeps the confirmed swaps is worth more.
// `unfinished` says that the budget ran out first, and holds the most that such a plan could be
// worth.
pub type Quality = best | unfinished(Int)

// `swaps` and `value` include what was already confirmed.
pub data Plan { swaps: List<Swap>, value: Int, quality: Quality }

pub fn follows_the_rules(swaps: [Swap], terms: Terms, confirmed: Ledger) -> Bool {
  claim if result {
    every swap in swaps { terms.allows(swap) }
  }

  claim if result { are_separate(swaps) and keeps_all(swaps, confirmed) }

  if swaps.any(swap => terms.refusal(swap) is not none) { return false }

  positions = positions_by_person(swaps) else return false
  confirmed.bookings.all(
    (person, booking) => positions.get(person) is some(at) and booking.is_kept_by(swaps[at])
  )
}

pub fn total_value(swaps: [Swap], terms: Terms) -> Int {
  claim result == swaps.sum(swap => terms.worth(swap))

  swaps.sum(swap => terms.value_of(swap) else panic("an allowed swap uses only offers"))
}

pub spec fn are_separate(swaps: [Swap]) -> Bool {
  every j in 0..swaps.size {
    every i in 0..j {
      every person in swaps[i].people { not swaps[j].people.has(person) }
    }
  }
}

pub spec fn keeps_all(swaps: [Swap], confirmed: Ledger) -> Bool {
  every _, booking in confirmed.bookings {
    any swap in swaps { booking.is_kept_by(swap) }
  }
}

// Says which swap each person is in, or returns none if someone appears twice.
fn positions_by_person(swaps: [Swap]) -> Map<Text, Int>? {
  claim if result is not none { are_separate(swaps) }

  var positions = Map<Text, Int>()
  for at, swap in swaps {
    for person in swap.people {
      invariant every i in 0..at {
        every other in swaps[i].people { positions.get(other) == i }
      }

      if positions.has(person) { return none }
      positions[person] = at
    }
  }

  positions
}
