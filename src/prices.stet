// Shows that no packing can be worth more than some amount.
//
// Put a price on each person, so that no candidate is worth more than its people cost. Candidates
// that have nobody in common then can't be worth more than everyone together. The arithmetic is
// exact, since it decides what the search may skip.

import ./candidates { Candidates, has_no_repeats, packing_has_nobody_twice }

part proofs/prices

// Prices are in 2^20ths of a unit of value.
const scale = 1 << 20

pub type Prices { amounts: List<i128>, total: i128 }
  claim @total == @amounts.sum() and every amount in @amounts { amount >= 0 }

// Whether these people cost at least `value`.
pub spec fn Prices.cover(self, people: [u32], value: Int) -> Bool {
  exact_cost(@amounts, people) >= value * scale
}

spec fn exact_cost(amounts: [i128], people: [u32]) -> Int {
  people.sum(person => amounts.get(person) else 0)
}

// Raises some guesses until they cover each of the `live` candidates. Any guesses will do, but good
// ones give a lower ceiling. Someone who is in none of those candidates costs nothing.
pub fn Prices.covering(candidates: Candidates, live: [Int], guesses: [F64]) -> Prices {
  claim every id in live {
    result.cover(candidates.people_in(id), candidates.worth_of(id))
  }

  var amounts = List.filled(candidates.person_count, i128(0))
  rounded = guesses.map(guess => (guess * F64(scale)).to_int_clamped(0, Int.max_value()))
  for id in live {
    for person in candidates.members(id) { amounts[person] = rounded[person] }
  }

  for at, id in live {
    invariant every amount in amounts { amount >= 0 }
    invariant every done in live[..at] {
      exact_cost(amounts, candidates.people_in(done)) >= candidates.worth_of(done) * scale
    }

    raise_to_cover(edit amounts, candidates.members(id), candidates.value(id))
  }

  Prices { total: amounts.sum(), amounts }
}

fn raise_to_cover(edit amounts: [i128], people: [u32], value: Int) {
  claim exact_cost(amounts, people) >= value * scale
  claim none_fell(old amounts, amounts)
  claim every others: [u32] {
    exact_cost(amounts, others) >= exact_cost(old amounts, others)
  }

  shortfall = i128(value) * scale - cost(amounts, people)
  if shortfall <= 0 { return }

  raise = (shortfall + people.size - 1) / people.size
  for person in people {
    invariant none_fell(old amounts, amounts)

    amounts[person] += raise
  }

  proof raises_add_up(old amounts, amounts, people, raise)
}

fn cost(amounts: [i128], people: [u32]) -> i128 {
  claim result == exact_cost(amounts, people)

  people.sum(person => amounts[person])
}

// The most that a packing of covered candidates can be worth.
pub fn Prices.ceiling(self) -> i128 { @total / scale }

// Whether a packing of covered candidates could be worth `target` with this one in it.
pub fn Prices.may_reach(self, target: Int, people: [u32], value: Int) -> Bool {
  claim result == @leave_enough(people, target - value)

  @total - cost(@amounts, people) >= i128(target - value) * scale
}

// Whether everyone apart from these people costs at least `value`.
pub spec fn Prices.leave_enough(self, people: [u32], value: Int) -> Bool {
  @amounts.sum() - exact_cost(@amounts, people) >= value * scale
}
