import random

fn random_candidates(edit rng: random.Rng, person_count: Size, count: Size) -> Candidates {
  everyone = List.filled_by(person_count, person => u32(person))
  (base, spread) = [(1, 1), (0, 3), (0, 100), (50, 10), (1 << 32, 3), (0, 1 << 32)][rng.below(6)]
  var candidates = Candidates.new(person_count)
  for _ in 0..count {
    members = rng.sample(everyone, rng.between(2, 4))
    candidates.add(:circle, members, base * members.size + rng.below(spread))
  }

  candidates
}

// Works out the best value for each subset of the people.
fn plain_best(candidates: Candidates) -> Int {
  var best = List.filled(1 << candidates.person_count, 0)
  for id in 0..candidates.count() {
    needed = candidates.members(id).sum(person => 1 << Int(person))
    for subset in 0..best.size {
      if (subset & needed) == needed {
        best[subset] = max(best[subset], best[subset - needed] + candidates.value(id))
      }
    }
  }

  best[best.size - 1]
}

test "the best value is always between what was found and the ceiling" (seed: u32) {
  var rng = random.new(seed)
  (person_count, count) = (rng.between(4, 11), rng.below(50))
  candidates = random_candidates(edit rng, person_count, count)
  expected = plain_best(candidates)

  var search = Search.new(candidates)
  while not search.is_finished() {
    expect search.best.value <= expected <= search.ceiling()

    // A branch that the budget cuts short has to be tried again.
    var budget = Budget.new(1 << rng.below(30))
    search.advance(edit budget) catch OutOfBudget(_) {}
  }

  chosen = search.best.chosen
  people = chosen.flat_map(id => copy search.candidates.members(id))
  expect Set.of(people).size == people.size
  expect search.best.value == expected and chosen.sum(id => search.candidates.value(id)) == expected
}

test "wherever the search stops, no candidate is left out whose people are all free" (seed: u32) {
  var rng = random.new(seed), budget = Budget.new(rng.below(100_000))
  var search = Search.new(random_candidates(edit rng, 30, 60))
  while not search.is_finished() {
    search.advance(edit budget) catch OutOfBudget(_) { break }
  }

  packing = search.best_topped_up()
  taken = packing.chosen.flat_map(id => copy search.candidates.members(id))
  expect search.best.value <= packing.value <= search.ceiling()
  for id in search.candidates.ids() {
    expect search.candidates.members(id).any(person => taken.has(person))
  }
}

test "neither a branch nor a dive advances for free" {
  var rng = random.new(1), dive_rounds = 0
  for _ in 0..5 {
    var search = Search.new(random_candidates(edit rng, 20, 80))
    while not search.is_finished() {
      if search.dive is not none { dive_rounds += 1 }

      var empty = Budget.new(0), ample = Budget.new(1_000_000)
      expect search.advance(edit empty) fails OutOfBudget {}
      search.advance(edit ample)
      expect ample.left < 1_000_000
    }
  }

  expect dive_rounds > 0
}

// At this size, work that grows with the square of the length passes a test's limit.
test "two very long candidates that differ only at their ends can be told apart" {
  shared_count: u32 = 1_000_000
  common = List.filled_by(shared_count, person => u32(person))
  var candidates = Candidates.new(shared_count + 1)
  candidates.add(:circle, common, 1)
  candidates.add(:circle, common + [shared_count], 1)
  expect contested_pair(candidates, [0, 1]) == (0, shared_count)
}
