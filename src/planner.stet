// Makes a plan: lists the candidates, searches among them, and says how good the result is.

import ./budget { Budget, OutOfBudget, needed_more_than, steps_paid }
import ./first_fit { first_fits }
import ./clusters { ceilings_add_up, find_clusters }
import ./ledger { Booking, Ledger }
import ./listing { list_candidates }
import ./plan { Plan, Quality, total_value }
import ./pool { Pool }
import ./search { Search }
import ./sharing { Job, share_equally }
import ./groups { GroupedOffer }
import ./swap { Swap }
import ./terms { Terms }

// What it costs to read an offer into a pool again.
const steps_per_offer = 30

// Once only one step in this many is left, the rest go to filling in the plan.
const fill_in_share = 5

// The search of one cluster. `people` holds their numbers in the pool, and `label` is their
// group's.
data ClusterSearch { label: Size, people: List<u32>, search: Search }

ClusterSearch is Job {
  fn group(self) -> Size { @label }

  fn is_finished(self) -> Bool { @search.is_finished() }
}

// The searches of one listing of a pool's candidates.
data Attempt {
  pool: Pool,
  clusters: List<ClusterSearch>,
  crowded: Set<Size>,
  has_searched_all: Bool,
  // The most that any plan could add to the draft that the pool came from.
  ceiling: Int,
}

fn Attempt.has_listed_all(self) -> Bool { @crowded.is_empty() }

// Whether the candidates were listed once and in full, and every cluster's search ran to its end.
pub spec fn search_finished() -> Bool {
  list_candidates.calls.size == 1
    and search_clusters.calls.size == 1
    and (every list_candidates returned listing { listing.is_complete() })
    and every search_clusters(clusters, _) returned _ {
      every cluster in clusters { cluster.search.is_finished() }
    }
}

// Whether some work didn't fit in the budget, or in a third of it if a group was crowded.
pub spec fn budget_ran_out(steps: Int) -> Bool {
  has_listed_all = every list_candidates returned listing { listing.is_complete() }
  needed_more_than((if has_listed_all { steps } else { steps / 3 }) - steps_paid())
}

// Whether no choice among the candidates, along with the confirmed swaps, is worth more than the
// plan's quality says. This covers only a listing that's complete.
pub spec fn quality_is_true(plan: Plan, terms: Terms, confirmed: [Swap]) -> Bool {
  most = if plan.quality is :unfinished(ceiling) { ceiling } else { plan.value }
  most_added = most - confirmed.sum(swap => terms.worth(swap))
  (any list_candidates returned listing { not listing.is_complete() })
    or (list_candidates called
      and every list_candidates returned listing { listing.candidates.have_ceiling(most_added) })
}

// The plan has the confirmed swaps along with the new ones.
pub fn propose(terms: Terms, offers: [GroupedOffer], confirmed: Ledger, steps: Size) -> Plan {
  claim (result.quality is :best) == search_finished()
  claim result.quality is :best or budget_ran_out(steps)
  claim quality_is_true(result, terms, confirmed.swaps())
  claim result.value == result.swaps.sum(swap => terms.worth(swap))
  claim steps_paid() <= steps

  // Only the first reading of the offers is free.
  claim before Pool.new(_, read_offers, _) {
    not Pool.new called or (last Budget.spend returned paid and paid >= 30 * read_offers.size)
  }

  var budget = Budget.new(steps), draft = copy confirmed
  var first = Attempt.new(Pool.new(terms, offers, draft), edit budget)

  // Only the first attempt has every choice open to it.
  confirmed_value = total_value(confirmed.swaps(), terms)
  (quality, ceiling) = (first.quality(confirmed_value), first.ceiling)

  if not first.has_listed_all() {
    for cluster in first.clusters {
      if first.crowded.has(cluster.group()) { cluster.book_best(first.pool, edit draft) }
    }

    serve_crowds(terms, offers, first, steps / fill_in_share, edit draft, edit budget)

    // The other groups get whatever the crowds didn't use.
    first.clusters.retain(cluster => not first.crowded.has(cluster.group()))
    search_clusters(edit first.clusters, edit budget)
  }

  first.book_best(edit draft)

  // The ceiling is proved, but turning the search's answer back into swaps isn't.
  swaps = draft.swaps()
  value = total_value(swaps, terms)
  if quality is :best and value != confirmed_value + ceiling {
    panic("a best plan isn't worth what its search found")
  }

  Plan { swaps, value, quality }
}

fn Attempt.quality(self, confirmed_value: Int) -> Quality {
  claim (result is :best) == (@has_listed_all() and @has_searched_all)

  if @has_listed_all() and @has_searched_all {
    :best
  } else {
    :unfinished(confirmed_value + @ceiling)
  }
}

fn Attempt.new(take pool: Pool, edit budget: Budget) -> Attempt {
  claim (result.has_listed_all() and result.has_searched_all) == search_finished()
  claim if result.has_listed_all() {
    every list_candidates returned listing { listing.candidates.have_ceiling(result.ceiling) }
  } else {
    any list_candidates returned listing { not listing.is_complete() }
  }

  claim budget.left + steps_paid() == old budget.left
  claim (result.has_listed_all() and result.has_searched_all) or budget_ran_out(old budget.left)
  claim before list_candidates(_, part) { part.left == old budget.left / 3 }

  // Candidates are of little use without steps to search them, and a listing that's cut short needs
  // another attempt after it.
  listing = budget.with_part(3, (edit part) => list_candidates(pool, edit part))
  found = find_clusters(listing.candidates)
  var clusters = found.map(cluster => ClusterSearch {
    label: pool.groups[cluster.people[0]],
    people: cluster.people,
    search: Search.new(cluster.candidates),
  })

  budget.with_part(
    if listing.is_complete() { 1 } else { 2 },
    (edit part) => search_clusters(edit clusters, edit part),
  )

  proof ceilings_add_up(
    found,
    clusters.map(cluster => cluster.search.ceiling()),
    listing.candidates,
  )

  Attempt {
    has_searched_all: clusters.all(cluster => cluster.is_finished()),
    // A search's ceiling says nothing about candidates that it wasn't given.
    ceiling: if listing.is_complete() {
      clusters.sum(cluster => cluster.search.ceiling())
    } else {
      pool.ceiling()
    },
    pool,
    clusters,
    crowded: listing.crowded,
  }
}

fn Attempt.book_best(self, edit draft: Ledger) {
  for cluster in @clusters { cluster.book_best(@pool, edit draft) }
}

// Adds the best swaps that the search has found to the draft.
fn ClusterSearch.book_best(self, pool: Pool, edit draft: Ledger) {
  for id in @search.best_topped_up().chosen {
    members = @search.candidates.members(id).map(person => @people[person])
    swap = pool.swap_of(@search.candidates.kind(id), members, draft)
    draft.book(Booking { is_open: swap.kind is :chain, swap })
  }
}

// Goes on with the groups that had too many candidates to list. Each in turn may use an equal
// share of what's left, and keeps an equal share of `reserve` for filling in. The larger ones come
// last, so that they get what the smaller ones didn't need.
fn serve_crowds(
  terms: Terms,
  offers: [GroupedOffer],
  first: Attempt,
  reserve: Size,
  edit draft: Ledger,
  edit budget: Budget,
) {
  claim budget.left + steps_paid() == old budget.left

  served = Set.of(first.clusters.map(cluster => cluster.group()))
  crowded = offers.filter(offer => first.crowded.has(offer.group))
  crowds = crowded.group_by(offer => offer.group).values().sorted_by(own => own.size)
  for at, own in crowds {
    was_served = served.has(own[0].group)
    budget.with_part(crowds.size - at, (edit part) => {
      serve_leftovers(
        terms,
        own,
        was_served,
        reserve / crowds.size,
        edit draft,
        edit part,
      ) catch OutOfBudget(_) {}
    })
  }
}

// The people who are left over in a crowded group may still have some candidates. There are fewer
// of them each time, so the listing reaches longer circles, and the chains grow.
fn serve_leftovers(
  terms: Terms,
  offers: [GroupedOffer],
  was_served: Bool,
  reserve: Size,
  edit draft: Ledger,
  edit budget: Budget,
) fails OutOfBudget {
  claim budget.left + steps_paid() == old budget.left

  var has_added = was_served
  while has_added and budget.left > reserve {
    budget.spend(offers.size * steps_per_offer)
    latest = Attempt.new(Pool.new(terms, offers, draft), edit budget)
    latest.book_best(edit draft)
    if latest.has_listed_all() { return }
    has_added = not latest.clusters.is_empty()
  }

  // An attempt adds little if a few people's candidates use up its listing.
  fill_in(terms, offers, edit draft, edit budget)
}

// Adds any swaps that fit among the people whom the draft leaves free, without comparing them.
fn fill_in(terms: Terms, offers: [GroupedOffer], edit draft: Ledger, edit budget: Budget)
    fails OutOfBudget {
  claim budget.left + steps_paid() == old budget.left
  claim before Pool.new(_, _, _) { last Budget.spend returned paid and paid >= 30 * offers.size }

  budget.spend(offers.size * steps_per_offer)
  pool = Pool.new(terms, offers, draft)
  for fit in first_fits(pool, edit budget) {
    draft.book(Booking { swap: pool.swap_of(fit.kind, fit.members, draft) })
  }
}

spec fn have_only_advanced(earlier: [ClusterSearch], clusters: [ClusterSearch]) -> Bool {
  clusters.size == earlier.size and every at, before in earlier {
    identical(clusters[at].search.candidates, before.search.candidates)
      and if before.search.has_lost_nothing() { clusters[at].search.has_lost_nothing() }
  }
}

fn search_clusters(edit clusters: [ClusterSearch], edit budget: Budget) {
  claim budget.left + steps_paid() == old budget.left
  claim (every cluster in clusters { cluster.search.is_finished() })
    or needed_more_than(budget.left)
  claim have_only_advanced(old clusters, clusters)

  share_equally(edit clusters, edit budget, (edit cluster, edit share) => {
    cluster.search.advance(edit share)
  })
}
