import random
import ./groups { find_groups }
import ./ledger { Booking, Ledger }
import ./listing { all_candidates }
import ./offer_book { Offer }
import ./plan { follows_the_rules }
import ./terms { Terms }

fn random_terms(edit rng: random.Rng) -> Terms {
  offers = List.filled_by(rng.below(30), _ => {
    giver = rng.below(12)
    Offer { giver: "{giver}", receiver: "{(giver + rng.between(1, 11)) % 12}" }
  })

  Terms.new(offers, ["0", "1"], rng.below(7), rng.below(7))
}

fn pool_of(terms: Terms, ledger: Ledger) -> Pool {
  Pool.new(terms, find_groups(terms.offers), ledger)
}

test "the first fits follow the rules, and leave no candidate among the others" (seed: u32) {
  var rng = random.new(seed), budget = Budget.new(1_000_000), ledger = Ledger.new()
  terms = random_terms(edit rng)
  pool = pool_of(terms, ledger)
  swaps = first_fits(pool, edit budget).map(fit => pool.swap_of(fit.kind, fit.members, ledger))
  expect follows_the_rules(swaps, terms, ledger)

  for swap in swaps { ledger.book(Booking { swap }) }
  expect all_candidates(pool_of(terms, ledger), edit budget).count() == 0
}

test "each handover is paid for, and a short budget keeps what it found" (seed: u32) {
  var rng = random.new(seed)
  (pool, steps) = (pool_of(random_terms(edit rng), Ledger.new()), rng.below(40))
  var short = Budget.new(steps), ample = Budget.new(1_000_000)
  (few, all) = (first_fits(pool, edit short), first_fits(pool, edit ample))
  expect few == all.first_items(few.size)
  expect 2 * few.sum(fit => fit.members.size - 1) <= steps - short.left
  if 1_000_000 - ample.left <= steps { expect few == all }
}
