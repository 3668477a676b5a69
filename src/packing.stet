import ./candidates { Candidates }

// Candidates that have nobody in common, and their total value.
pub data Packing { chosen: List<Int> = [], value: Int = 0 }

// Takes each candidate in turn, unless one of its people is already taken.
pub fn Packing.greedy(candidates: Candidates, order: [Int]) -> Packing {
  claim candidates.are_apart(result.chosen) and result.value == candidates.worth(result.chosen)
  claim if candidates.are_apart(order) { result.chosen == order }

  var packing = Packing {}, is_taken = List.filled(candidates.person_count, false)
  for at, id in order {
    invariant packing.value == candidates.worth(packing.chosen)
    invariant if candidates.are_apart(order) { packing.chosen == order[..at] }
    invariant every person: u32 {
      (is_taken.get(person) == true)
        == any chosen in packing.chosen { candidates.people_in(chosen).has(person) }
    }

    if candidates.members(id).any(person => is_taken[person]) { continue }
    mark(edit is_taken, candidates.members(id))
    packing.chosen.push(id)
    packing.value += candidates.value(id)
  }

  packing
}

inline fn mark(edit is_taken: [Bool], people: [u32]) {
  claim every person: u32 {
    (is_taken.get(person) == true) == (people.has(person) or (old is_taken).get(person) == true)
  }

  for person in people { is_taken[person] = true }
}
