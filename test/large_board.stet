// Changes large markets one call at a time. It would take minutes if a call read the whole market.

import swaps { ConfirmedTooLong, Handover, Market, Offer, Swap }

const ring_size = 20_000
const crowd_size = 100_000
const pair_count = 100_000

fn swap_pairs(edit market: Market, person_count: Size) {
  for person in 0..person_count by 2 {
    swap = Swap.circle(["{person}", "{person + 1}"])
    market.confirm(swap)
    market.mark_done(swap)
  }

  done = market.done()
  if done.size != person_count / 2 { panic("{done.size} swaps are done") }
  if done.any(swap => swap.value != 2) { panic("a done swap isn't worth 2") }
  if not market.offers().is_empty() { panic("some offers still stand") }
}

// Each person's item suits the five before them and the five after them.
fn run_ring() {
  var market = Market.new([], 3)
  for giver in 0..ring_size {
    for distance in [-5, -4, -3, -2, -1, 1, 2, 3, 4, 5] {
      receiver = (giver + distance).floor_mod(ring_size)
      market.add_offers([Offer { giver: "{giver}", receiver: "{receiver}" }])
    }
  }

  swap_pairs(edit market, ring_size)
}

// One person has offers to and from everyone, and ending one mustn't read the rest.
fn run_crowd() {
  var market = Market.new([], 3)
  for number in 0..crowd_size {
    person = "{number}"
    market.add_donor(person)
    market.add_offers([
      Offer { giver: person, receiver: "{number ^ 1}" },
      Offer { giver: person, receiver: "hub" },
      Offer { giver: "hub", receiver: person },
    ])
  }

  for number in 0..crowd_size {
    market.take_back([Handover { giver: "hub", receiver: "{number}" }])
  }

  swap_pairs(edit market, crowd_size)
}

// Very many pairs are confirmed, and a change of limits mustn't read them, even to refuse.
fn run_limits() {
  var market = Market.new([], 3)
  for pair in 0..pair_count { confirm_circle(edit market, ["a{pair}", "b{pair}"]) }
  for _ in 0..pair_count {
    market.set_limits(longest_circle: 2, longest_chain: 0)
    market.set_limits(longest_circle: 3, longest_chain: 3)
  }

  confirm_circle(edit market, ["x", "y", "z"])
  for _ in 0..pair_count {
    market.set_limits(longest_circle: 2) catch ConfirmedTooLong(_) { continue }
    panic("the limit dropped below a confirmed circle")
  }
}

fn confirm_circle(edit market: Market, people: [Text]) {
  swap = Swap.circle(people)
  for gift in swap.handovers() {
    market.add_offers([Offer { giver: gift.giver, receiver: gift.receiver }])
  }

  market.confirm(swap)
}

fn check_time(start: MonotonicTime) {
  elapsed = Clock.monotonic() - start
  if elapsed > 5s { panic("the changes took {elapsed}") }
}

fn main() {
  var start = Clock.monotonic()
  run_ring()
  check_time(start)

  start = Clock.monotonic()
  run_crowd()
  check_time(start)

  start = Clock.monotonic()
  run_limits()
  check_time(start)
}
