// Shows that no packing can be worth more than some amount.
//
// Put a price on each person, so that no candidate is worth more than its people cost. Candidates
// that have nobody in common then can't be worth more than everyone together. The arithmetic is
// exact, since it decides what the search may skip.

import ./candidates { Candidates }

// Prices are in 2^20ths of a unit of value.
const scale = 1 << 20

pub type Prices { amounts: List<i128>, total: i128 }

// Raises some guesses until they cover each of the `live` candidates. Any guesses will do, but good
// ones give a lower ceiling. Someone who is in none of those candidates costs nothing.
pub fn Prices.covering(candidates: Candidates, live: [Int], guesses: [F64]) -> Prices {
  var amounts = List.filled(candidates.person_count, i128(0))
  rounded = guesses.map(guess => (guess * F64(scale)).to_int_clamped(0, Int.max_value()))
  for id in live {
    for person in candidates.members(id) { amounts[person] = rounded[person] }
  }

  for id in live {
    members = candidates.members(id)
    shortfall = i128(candidates.value(id)) * scale - cost(amounts, members)
    if shortfall > 0 {
      raise = (shortfall + members.size - 1) / members.size
      for person in members { amounts[person] += raise }
    }
  }

  Prices { total: amounts.sum(), amounts }
}

fn cost(amounts: [i128], people: [u32]) -> i128 { people.sum(person => amounts[person]) }

// The most that a packing of covered candidates can be worth.
pub fn Prices.ceiling(self) -> i128 { @total / scale }

// Whether a packing of covered candidates could be worth `target` with this one in it.
pub fn Prices.may_reach(self, target: Int, candidates: Candidates, id: Int) -> Bool {
  others = @total - cost(@amounts, candidates.members(id))
  others >= i128(target - candidates.value(id)) * scale
}
