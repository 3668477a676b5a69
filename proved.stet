// The rules as a participant sees them, in terms of who hands an item to whom. This file is only
// here for its proofs.

import ./src/swap { Swap }
import ./src/terms { Terms }

pub proof fn only_a_donor_gives_for_nothing(terms: Terms, swap: Swap, person: Text) {
  require terms.allows(swap), not terms.donors.has(person)
  claim if swap.handovers().any(handover => handover.giver == person) {
    swap.handovers().any(handover => handover.receiver == person)
  }
}

pub proof fn nobody_gives_or_receives_twice(terms: Terms, swap: Swap) {
  require terms.allows(swap)
  claim every j, later in swap.handovers() {
    every earlier in swap.handovers()[..j] {
      earlier.giver != later.giver and earlier.receiver != later.receiver
    }
  }
}

pub proof fn every_handover_is_wanted(terms: Terms, swap: Swap) {
  require terms.allows(swap)
  claim every handover in swap.handovers() {
    terms.offers.values.has((handover.giver, handover.receiver))
      and not terms.withdrawn.has(handover.giver)
      and not terms.withdrawn.has(handover.receiver)
  }
}
