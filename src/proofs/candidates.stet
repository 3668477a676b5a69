// What a packing of candidates is, and what it's worth.

part of candidates

// These two are `members` and `value`, with an answer for every id.
pub spec fn Candidates.people_in(self, id: Int) -> [u32] {
  entry = @entries.get(id) else return []
  @people[entry.start..entry.end]
}

pub spec fn Candidates.worth_of(self, id: Int) -> Int { @entries.get(id)?.value else 0 }

pub spec fn Candidates.worth(self, ids: [Int]) -> Int { ids.sum(id => @worth_of(id)) }

pub spec fn Candidates.are_apart(self, ids: [Int]) -> Bool {
  every j in 0..ids.size {
    every i in 0..j {
      every person in @people_in(ids[i]) { not @people_in(ids[j]).has(person) }
    }
  }
}

pub spec fn Candidates.is_packing(self, ids: [Int]) -> Bool {
  has_no_repeats(ids) and @are_apart(ids) and every id in ids {
    0 <= id < @count() and @people_in(id).size > 0 and has_no_repeats(@people_in(id))
  }
}

// Any list of ids. It's a record so that claims can range over lists of every size.
pub spec data Rival { ids: List<Int> }

// No packing of these candidates is worth more than `ceiling`.
pub spec fn Candidates.have_ceiling(self, ceiling: Int) -> Bool {
  every rival: Rival {
    if @is_packing(rival.ids) { @worth(rival.ids) <= ceiling }
  }
}

pub spec fn has_no_repeats<T: Exact>(items: [T]) -> Bool {
  every j in 0..items.size {
    every i in 0..j { not identical(items[i], items[j]) }
  }
}

pub spec fn Candidates.are_multiples_of(self, unit: Int) -> Bool {
  unit >= 1 and every id in 0..@count() { @worth_of(id) % unit == 0 }
}

pub proof fn worth_is_a_multiple(candidates: Candidates, ids: [Int], unit: Int) {
  require candidates.are_multiples_of(unit)
  claim candidates.worth(ids) >= 0 and candidates.worth(ids) % unit == 0

  if ids.size > 0 { worth_is_a_multiple(candidates, ids[..ids.size - 1], unit) }
}

pub proof fn some_are_worth_at_most_all(candidates: Candidates, ids: [Int], all: [Int]) {
  require has_no_repeats(ids), every id in ids { all.has(id) }
  claim candidates.worth(ids) <= candidates.worth(all)
  decreases ids.size

  if ids.last() is some(last) and all.find(last) is some(at) {
    some_are_worth_at_most_all(candidates, ids[..ids.size - 1], all.without(at))
  }
}

pub proof fn packing_has_nobody_twice(candidates: Candidates, packing: [Int]) {
  require candidates.is_packing(packing)

  spec everyone = packing.flat_map(id => candidates.people_in(id))
  claim has_no_repeats(everyone)
  claim every person in everyone {
    any id in packing { candidates.people_in(id).has(person) }
  }

  if packing.size > 0 {
    packing_has_nobody_twice(candidates, packing[..packing.size - 1])
  }
}

// Whether one of these candidates has the same people as a listed one, and is worth as much.
spec fn Candidates.stands_in(self, own: Int, listed: Candidates, id: Int) -> Bool {
  is_permutation(@people_in(own), listed.people_in(id)) and @worth_of(own) >= listed.worth_of(id)
}

spec fn Candidates.stand_in_for(self, listed: Candidates, id: Int) -> Int {
  claim if any own in 0..@count() { @stands_in(own, listed, id) } {
    0 <= result < @count() and @stands_in(result, listed, id)
  }

  for own in 0..@count() {
    if @stands_in(own, listed, id) { return own }
  }

  0
}

proof fn stand_ins_share_a_ceiling(listed: Candidates, kept: Candidates, ceiling: Int) {
  require kept.have_ceiling(ceiling)
  require every id in 0..listed.count() {
    any own in 0..kept.count() { kept.stands_in(own, listed, id) }
  }

  claim listed.have_ceiling(ceiling)

  prove every rival: Rival {
    if listed.is_packing(rival.ids) { listed.worth(rival.ids) <= ceiling }
  } by {
    stand_ins = Rival { ids: rival.ids.map(id => kept.stand_in_for(listed, id)) }
    stand_ins_are_a_packing(listed, rival, kept, stand_ins)
  }
}

proof fn stand_ins_are_a_packing(
  listed: Candidates,
  rival: Rival,
  kept: Candidates,
  stand_ins: Rival,
) {
  require listed.is_packing(rival.ids), stand_ins.ids.size == rival.ids.size
  require every at, own in stand_ins.ids {
    0 <= own < kept.count() and kept.stands_in(own, listed, rival.ids[at])
  }

  claim kept.is_packing(stand_ins.ids)
  claim kept.worth(stand_ins.ids) >= listed.worth(rival.ids)
}
