// Makes random calls on a market and on a plain model of it, and compares them after each one.

import random
import swaps { Limits, Market, Offer, Swap }
import ./board { Board }
import ./model { random_model, without_value }
import ./samples { market_of }

fn expect_outcome<E>(is_accepted: Bool, edit market: Market, change: fn(edit Market) fails E) {
  before = copy market
  change(edit market) catch _ {
    expect not is_accepted
    expect market.plan() == before.plan() and market.confirmed() == before.confirmed()
    return
  }

  expect is_accepted
}

fn random_limit(edit rng: random.Rng) -> Size? {
  if rng.chance(0.3) { none } else { rng.below(7) }
}

fn change_both(edit market: Market, edit board: Board, edit rng: random.Rng) {
  people = copy board.now.people
  person = people[rng.below(people.size)]
  offers = List.filled_by(rng.below(4), _ => Offer {
    giver: people[rng.below(people.size)],
    receiver: people[rng.below(people.size)],
    value: u32(rng.below(9)),
  })

  promised = rng.choice(board.promises.map(promise => promise.swap)) else Swap.chain([person])
  swap = rng.choice(board.now.all_swaps() + board.done.map(done => done.swap)) else promised
  match rng.below(23) {
    0..=6 =>
      expect_outcome(board.add_offers(offers), edit market, (edit real) => real.add_offers(offers))
    7..=8 =>
      expect_outcome(board.add_donor(person), edit market, (edit real) => real.add_donor(person))
    9..=11 => {
      choices = board.now.offers + offers
      named = List.filled_by(offers.size, _ => without_value(choices[rng.below(choices.size)]))
      expect_outcome(board.take_back(named), edit market, (edit real) => real.take_back(named))
    }
    12..=15 => expect_outcome(board.confirm(swap), edit market, (edit real) => real.confirm(swap))
    16..=18 => {
      marked = if rng.chance(0.6) { promised } else { swap }
      expect_outcome(board.mark_done(marked), edit market, (edit real) => real.mark_done(marked))
    }
    19..=21 => {
      (circle, chain) = (random_limit(edit rng), random_limit(edit rng))
      is_accepted = board.set_limits(circle, chain)
      expect_outcome(is_accepted, edit market, (edit real) => real.set_limits(circle, chain))
    }
    else => {
      // The third person is the first whose withdrawal leaves a cut chain.
      leaver = promised.people.get(2) else person
      expect_outcome(board.withdraw(leaver), edit market, (edit real) => real.withdraw(leaver))
    }
  }
}

fn expect_same(market: Market, board: Board, budget: Size) {
  expect market.offers() == board.now.offers.sorted_by(offer => "{offer.giver} {offer.receiver}")
  expect market.donors() == board.now.donors.sorted() and market.done() == board.done
  expect market.limits()
    == Limits { longest_circle: board.now.longest_circle, longest_chain: board.now.longest_chain }

  promised = board.promises.map(promise => promise.swap)
  expect Set.of(market.confirmed()) == Set.of(promised)

  new_swaps = board.open_swaps().filter(swap => {
    not promised.has(swap) and (swap.kind is :chain or swap.people[0] == swap.people.sorted()[0])
  })

  listed = market.candidates()
  expect listed.size == new_swaps.size and Set.of(listed) == Set.of(new_swaps)

  best = board.best_value()
  plan = market.plan()
  expect plan.quality is :best and plan.value == best
  if market.plan(budget).quality is :unfinished(ceiling) {
    expect best <= ceiling <= board.now.offers.sum(offer => Int(offer.value))
  }
}

test "through any series of changes, a market agrees with the model" (seed: u32) {
  var rng = random.new(seed)
  now = random_model(edit rng, 6, 0.25)
  var market = market_of(now), board = Board.new(now)
  for _ in 0..60 {
    change_both(edit market, edit board, edit rng)
    expect_same(market, board, rng.below(2000))
  }
}
