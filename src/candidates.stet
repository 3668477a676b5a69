// A numbered list of circles and chains. There can be millions, so their people share one list.

import ./swap { Kind }

part proofs/candidates

type Entry { kind: Kind, value: Int, start: Size, end: Size } where value >= 0

// People are numbered from 0 up to `person_count`.
pub type Candidates { pub readonly person_count: Size, entries: List<Entry>, people: List<u32> }
  claim every entry in @entries { entry.start <= entry.end <= @people.size }
  claim every id in 1..@entries.size { @entries[id - 1].end <= @entries[id].start }

pub fn Candidates.new(person_count: Size) -> Candidates {
  Candidates { person_count, entries: [], people: [] }
}

pub fn Candidates.add(edit self, kind: Kind, members: [u32], value: Int) {
  claim @count() == (old self).count() + 1
  claim @people_in(@count() - 1) == members and @worth_of(@count() - 1) == value
  claim every id in 0..(old self).count() {
    @people_in(id) == (old self).people_in(id) and @worth_of(id) == (old self).worth_of(id)
  }

  start = @people.size
  @people.extend(members)
  @entries.push(Entry { kind, value, start, end: @people.size })
}

pub fn Candidates.count(self) -> Size { @entries.size }

pub spec fn Candidates.member_count(self) -> Int { @people.size }

// The same, for this candidate and those after it.
pub spec fn Candidates.members_from(self, id: Int) -> Int {
  entry = @entries.get(id) else return 0
  @people.size - entry.start
}

pub fn Candidates.ids(self) -> List<Int> {
  claim result.size == @count() and every id in 0..@count() { result[id] == id }

  List.filled_by(@count(), id => id)
}

pub fn Candidates.kind(self, id: Int) -> Kind { @entries[id].kind }

pub fn Candidates.value(self, id: Int) -> Int { @entries[id].value }

pub fn Candidates.members(self, id: Int) -> [u32] { @people[@entries[id].start..@entries[id].end] }

// How many people these candidates have, counting someone once for each.
pub fn Candidates.total_size(self, ids: [Int]) -> Size { ids.sum(id => @members(id).size) }

// Where several candidates have the same people, keeps only the most valuable. The result is in
// order of value, highest first.
pub fn Candidates.best_arrangements(self) -> Candidates {
  claim every ceiling: Int {
    if result.have_ceiling(ceiling) { @have_ceiling(ceiling) }
  } by {
    stand_ins_share_a_ceiling(self, result, ceiling)
  }

  var best = Map<List<u32>, Int>()
  for id in 0..@count() {
    invariant every people, kept in best { is_permutation(people, @people_in(kept)) }
    invariant every done in 0..id {
      any people, kept in best {
        is_permutation(people, @people_in(done)) and @worth_of(kept) >= @worth_of(done)
      }
    }

    edit kept = best.get_or_insert(@members(id).sorted(), id)
    if @value(id) > @value(kept) { kept = id }
  }

  var ids = best.values(), arranged = Candidates.new(@person_count)
  ids.sort_by_int(id => -@value(id))
  prove every id in 0..@count() {
    any kept in ids { @stands_in(kept, self, id) }
  }

  for at, id in ids {
    invariant arranged.count() == at and every done in 0..at {
      arranged.people_in(done) == @people_in(ids[done])
        and arranged.worth_of(done) == @worth_of(ids[done])
    }

    arranged.add(@kind(id), @members(id), @value(id))
  }

  prove every id in 0..@count() {
    any own in 0..arranged.count() { arranged.stands_in(own, self, id) }
  }

  arranged
}
