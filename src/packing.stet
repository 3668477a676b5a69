import ./candidates { Candidates }

// Candidates that have nobody in common, and their total value.
pub data Packing { chosen: List<Int> = [], value: Int = 0 }

// Takes each candidate in turn, unless one of its people is already taken.
pub fn Packing.greedy(candidates: Candidates, order: [Int]) -> Packing {
  var packing = Packing {}, is_taken = List.filled(candidates.person_count, false)
  for id in order {
    if candidates.members(id).any(person => is_taken[person]) { continue }
    for person in candidates.members(id) { is_taken[person] = true }
    packing.chosen.push(id)
    packing.value += candidates.value(id)
  }

  packing
}
