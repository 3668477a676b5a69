// Makes a plan in three stages, and says how good it is:
// 1. `list_stage` lists the candidates.
// 2. `search_stage` searches among them.
// 3. `retry_stage` goes on with the crowded groups, which had too many candidates to list. It
//    repeats the first two stages on their people who are left over.

import ./budget { Budget, OutOfBudget, needed_more_than, steps_paid }
import ./cluster_search { ClusterSearch, Searches }
import ./clusters { ceilings_add_up, find_clusters }
import ./first_fit { first_fits }
import ./groups { GroupedOffer }
import ./ledger { Booking, Ledger }
import ./listing { Listing, list_candidates }
import ./plan { Plan, total_value }
import ./pool { Pool }
import ./swap { Swap }
import ./terms { Terms }

// What it costs to read an offer into a pool again.
const steps_per_offer = 30

// Once only one step in this many is left, the rest go to filling in the plan.
const fill_in_share = 5

// What the first two stages found in a pool.
data Attempt {
  pool: Pool,
  searches: Searches,
  crowded: Set<Size>,
  // Whether no group was crowded, and every search finished.
  is_best: Bool,
  // The most that any plan could add to the draft that the pool came from.
  ceiling: Int,
}

fn Attempt.book_best(self, edit draft: Ledger) {
  for cluster in @searches.clusters { cluster.book_best(@pool, edit draft) }
}

// Whether the candidates were listed once and in full, and every cluster's search ran to its end.
pub spec fn search_finished() -> Bool {
  list_candidates.calls.size == 1
    and (every list_candidates returned listing { listing.is_complete() })
    and searched_to_the_end()
}

spec fn searched_to_the_end() -> Bool {
  Searches.run.calls.size == 1
    and every Searches.run(searches, _) returned _ { searches.have_finished() }
}

// Whether some work didn't fit in the budget, or in a third of it if a group was crowded.
pub spec fn budget_ran_out(steps: Int) -> Bool {
  has_listed_all = every list_candidates returned listing { listing.is_complete() }
  needed_more_than((if has_listed_all { steps } else { steps / 3 }) - steps_paid())
}

// Whether no choice among the candidates, along with the confirmed swaps, is worth more than the
// plan's quality says. This covers only a listing that's complete.
pub spec fn quality_is_true(plan: Plan, terms: Terms, confirmed: [Swap]) -> Bool {
  most = if plan.quality is :unfinished(ceiling) { ceiling } else { plan.value }
  most_added = most - confirmed.sum(swap => terms.worth(swap))
  (any list_candidates returned listing { not listing.is_complete() })
    or (list_candidates called
      and every list_candidates returned listing { listing.candidates.have_ceiling(most_added) })
}

// The plan has the confirmed swaps along with the new ones.
pub fn propose(terms: Terms, offers: [GroupedOffer], confirmed: Ledger, steps: Size) -> Plan {
  claim (result.quality is :best) == search_finished()
  claim result.quality is :best or budget_ran_out(steps)
  claim quality_is_true(result, terms, confirmed.swaps())
  claim result.value == result.swaps.sum(swap => terms.worth(swap))
  claim steps_paid() <= steps

  // Only the first reading of the offers is free.
  claim before Pool.new(_, read_offers, _) {
    not Pool.new called or (last Budget.spend returned paid and paid >= 30 * read_offers.size)
  }

  var budget = Budget.new(steps), draft = copy confirmed
  pool = Pool.new(terms, offers, draft)
  listing = list_stage(pool, edit budget)
  var first = search_stage(pool, listing, edit budget)

  // Only the first attempt has every choice open to it, so only it says how good the plan is.
  (is_best, ceiling) = (first.is_best, total_value(confirmed.swaps(), terms) + first.ceiling)

  retry_stage(terms, offers, edit first, steps / fill_in_share, edit draft, edit budget)
  first.book_best(edit draft)

  // The ceiling is proved, but turning the search's answer back into swaps isn't.
  swaps = draft.swaps()
  value = total_value(swaps, terms)
  if is_best and value != ceiling { panic("a best plan isn't worth what its search found") }

  Plan { swaps, value, quality: if is_best { :best } else { :unfinished(ceiling) } }
}

// Stage 1 may use a third of the budget. Candidates are of little use without steps to search them,
// and a crowded group needs another attempt after that.
fn list_stage(pool: Pool, edit budget: Budget) -> Listing {
  claim before list_candidates(_, part) { part.left == old budget.left / 3 }

  budget.with_part(3, (edit part) => list_candidates(pool, edit part))
}

// Stage 2 may use the rest, or half of it if a crowded group needs stage 3.
fn search_stage(take pool: Pool, take listing: Listing, edit budget: Budget) -> Attempt {
  claim result.is_best == (listing.is_complete() and searched_to_the_end())
  claim if listing.is_complete() { listing.candidates.have_ceiling(result.ceiling) }
  claim if listing.is_complete() { result.is_best or needed_more_than(budget.left) }
  claim budget.left + steps_paid() == old budget.left

  clusters = find_clusters(listing.candidates)
  var searches = Searches { clusters: clusters.map(cluster => ClusterSearch.new(cluster, pool)) }
  budget.with_part(
    if listing.is_complete() { 1 } else { 2 },
    (edit part) => searches.run(edit part),
  )

  spec ceilings = searches.clusters.map(cluster => cluster.search.ceiling())
  proof ceilings_add_up(clusters, ceilings, listing.candidates)

  Attempt {
    is_best: listing.is_complete()
      and searches.clusters.all(cluster => cluster.search.is_finished()),
    // A search's ceiling says nothing about candidates that it wasn't given.
    ceiling: if listing.is_complete() {
      searches.clusters.sum(cluster => cluster.search.ceiling())
    } else {
      pool.ceiling()
    },
    pool,
    searches,
    crowded: listing.crowded,
  }
}

// Stage 3 books the crowded groups' swaps, and leaves `first` with just the other groups' searches.
// Each crowded group in turn may use an equal share of what's left, and keeps an equal share of
// `reserve` for filling in. The other searches then get whatever remains.
fn retry_stage(
  terms: Terms,
  offers: [GroupedOffer],
  edit first: Attempt,
  reserve: Size,
  edit draft: Ledger,
  edit budget: Budget,
) {
  claim budget.left + steps_paid() == old budget.left

  if first.crowded.is_empty() { return }

  var served = Set<Size>()
  for cluster in first.searches.clusters {
    if first.crowded.has(cluster.group) {
      cluster.book_best(first.pool, edit draft)
      served.add(cluster.group)
    }
  }

  first.searches.clusters.retain(cluster => not served.has(cluster.group))

  // The larger groups come last, so that they get what the smaller ones didn't need.
  their_offers = offers.filter(offer => first.crowded.has(offer.group))
  by_group = their_offers.group_by(offer => offer.group).values().sorted_by(own => own.size)
  for at, own in by_group {
    (was_served, own_reserve) = (served.has(own[0].group), reserve / by_group.size)
    budget.with_part(by_group.size - at, (edit part) => {
      serve_leftovers(
        terms,
        own,
        was_served,
        own_reserve,
        edit draft,
        edit part,
      ) catch OutOfBudget(_) {}
    })
  }

  first.searches.run(edit budget)
}

// The people who are left over in a crowded group may still have some candidates. There are fewer
// of them each time, so the listing reaches longer circles, and the chains grow.
fn serve_leftovers(
  terms: Terms,
  offers: [GroupedOffer],
  was_served: Bool,
  reserve: Size,
  edit draft: Ledger,
  edit budget: Budget,
) fails OutOfBudget {
  claim budget.left + steps_paid() == old budget.left

  var has_added = was_served
  while has_added and budget.left > reserve {
    budget.spend(offers.size * steps_per_offer)
    pool = Pool.new(terms, offers, draft)
    listing = list_stage(pool, edit budget)
    latest = search_stage(pool, listing, edit budget)
    latest.book_best(edit draft)
    if latest.crowded.is_empty() { return }
    has_added = not latest.searches.clusters.is_empty()
  }

  // An attempt adds little if a few people's candidates use up its listing.
  fill_in(terms, offers, edit draft, edit budget)
}

// Adds any swaps that fit among the people whom the draft leaves free, without comparing them.
fn fill_in(terms: Terms, offers: [GroupedOffer], edit draft: Ledger, edit budget: Budget)
    fails OutOfBudget {
  claim budget.left + steps_paid() == old budget.left
  claim before Pool.new(_, _, _) { last Budget.spend returned paid and paid >= 30 * offers.size }

  budget.spend(offers.size * steps_per_offer)
  pool = Pool.new(terms, offers, draft)
  for fit in first_fits(pool, edit budget) {
    draft.book(Booking { swap: pool.swap_of(fit.kind, fit.members, draft) })
  }
}
