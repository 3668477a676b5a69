// Makes a plan: lists the candidates, searches among them, and says how good the result is.

import ./budget { Budget, OutOfBudget }
import ./ledger { Booking, Ledger }
import ./listing { list_candidates }
import ./plan { Plan, Quality, total_value }
import ./pool { Pool }
import ./search { Search }
import ./swap { Swap }
import ./terms { Terms }

// Returns the confirmed swaps along with the new ones.
pub fn propose(terms: Terms, confirmed: Ledger, steps: Size) -> (List<Swap>, Quality) {
  var budget = Budget.new(steps), draft = copy confirmed
  pool = Pool.new(terms, draft)
  listing = list_candidates(pool, edit budget)

  var search = Search.new(listing.candidates)
  while not search.is_finished() {
    search.advance(edit budget) catch OutOfBudget(_) { break }
  }

  for id in search.best.chosen {
    swap = pool.swap_of(search.candidates.kind(id), search.candidates.members(id), draft)
    draft.book(Booking { swap })
  }

  if listing.is_complete and search.is_finished() { return (draft.swaps(), :best) }

  // The search's ceiling says nothing about candidates that it wasn't given.
  ceiling = if listing.is_complete { search.ceiling() } else { pool.ceiling() }
  (draft.swaps(), :unfinished(total_value(confirmed.swaps(), terms) + ceiling))
}
