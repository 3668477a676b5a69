// A numbered list of circles and chains. There can be millions, so their people share one list.

import ./swap { Kind }

type Entry { kind: Kind, value: Int, start: Size, end: Size }

// People are numbered from 0 up to `person_count`.
pub type Candidates { pub readonly person_count: Size, entries: List<Entry>, people: List<u32> }

pub fn Candidates.new(person_count: Size) -> Candidates {
  Candidates { person_count, entries: [], people: [] }
}

pub fn Candidates.add(edit self, kind: Kind, members: [u32], value: Int) {
  start = @people.size
  @people.extend(members)
  @entries.push(Entry { kind, value, start, end: @people.size })
}

pub fn Candidates.count(self) -> Size { @entries.size }

pub fn Candidates.kind(self, id: Int) -> Kind { @entries[id].kind }

pub fn Candidates.value(self, id: Int) -> Int { @entries[id].value }

pub fn Candidates.members(self, id: Int) -> [u32] { @people[@entries[id].start..@entries[id].end] }
