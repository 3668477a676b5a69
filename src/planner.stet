// Makes a plan: lists the candidates, searches among them, and says how good the result is.

import ./budget { Budget, OutOfBudget }
import ./candidates { Candidates }
import ./groups { separate_groups }
import ./ledger { Booking, Ledger }
import ./listing { list_candidates }
import ./plan { Plan, Quality, total_value }
import ./pool { Pool }
import ./search { Search }
import ./swap { Swap }
import ./terms { Terms }

// Returns the confirmed swaps along with the new ones.
pub fn propose(terms: Terms, confirmed: Ledger, steps: Size) -> (List<Swap>, Quality) {
  var budget = Budget.new(steps), draft = copy confirmed
  pool = Pool.new(terms, draft)
  listing = list_candidates(pool, edit budget)

  outcome = search_groups(pool, listing.candidates, edit draft, edit budget)
  if listing.is_complete and outcome.is_finished { return (draft.swaps(), :best) }

  // The search's ceiling says nothing about candidates that it wasn't given.
  ceiling = if listing.is_complete { outcome.ceiling } else { pool.ceiling() }
  (draft.swaps(), :unfinished(total_value(confirmed.swaps(), terms) + ceiling))
}

data Outcome { is_finished: Bool, ceiling: Int }

// Adds the best packing that it finds to the draft.
fn search_groups(
  pool: Pool,
  candidates: Candidates,
  edit draft: Ledger,
  edit budget: Budget,
) -> Outcome {
  groups = separate_groups(candidates)
  var searches = groups.map(group => Search.new(group.candidates))
  take_turns(edit searches, edit budget)

  for at, search in searches {
    for id in search.best.chosen {
      members = search.candidates.members(id).map(person => groups[at].people[person])
      draft.book(Booking { swap: pool.swap_of(search.candidates.kind(id), members, draft) })
    }
  }

  Outcome {
    is_finished: searches.all(search => search.is_finished()),
    ceiling: searches.sum(search => search.ceiling()),
  }
}

// The searches take turns, so that a hard group can't use up the budget of the easy ones.
fn take_turns(edit searches: [Search], edit budget: Budget) {
  var waiting = Deque<Int>()
  for at in 0..searches.size { waiting.push_back(at) }
  while waiting.pop_front() is some(at) {
    if searches[at].is_finished() { continue }

    // What's left may still be enough for a smaller group.
    searches[at].advance(edit budget) catch OutOfBudget(_) { continue }
    waiting.push_back(at)
  }
}
