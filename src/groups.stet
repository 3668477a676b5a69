// Separates candidates into groups that have nobody in common. Searched together, every choice in
// one group would be tried again for each choice in the others.

import graph { UnionFind }
import ./candidates { Candidates, Rival }

part proofs/groups

// A group numbers its own people from 0, and `people` holds the numbers that they had before.
pub data Group { people: List<u32>, candidates: Candidates }

pub fn separate_groups(candidates: Candidates) -> List<Group> {
  claim hold_every_candidate(result, candidates)

  labels = group_labels(candidates)
  var people = List.filled(labels.size, List<u32>()), new_numbers = List<u32>()
  for person, label in labels {
    invariant new_numbers.size == person and every done in 0..person {
      labels[done] < people.size
        and people[labels[done]].get(new_numbers[done]) is some(found)
        and found == done
    }

    new_numbers.push(u32(people[label].size))
    people[label].push(u32(person))
  }

  var groups = people.map(own => Group { people: own, candidates: Candidates.new(own.size) })
  for id in 0..candidates.count() {
    invariant every done in 0..id {
      any group in groups { group.has(candidates, done) }
    }

    members = candidates.members(id)
    renumbered = members.map(person => new_numbers[person])
    groups[labels[members[0]]].candidates.add(candidates.kind(id), renumbered, candidates.value(id))
  }

  groups.retain(group => group.candidates.count() > 0)
  groups
}

// Gives each person a label, which they share with everyone in any of their candidates.
fn group_labels(candidates: Candidates) -> List<Size> {
  claim result.size == candidates.person_count
  claim every id in 0..candidates.count() {
    members = candidates.people_in(id)
    every person in members {
      if person < result.size and members[0] < result.size { result[person] == result[members[0]] }
    }
  }

  var sets = UnionFind.new()
  for id in 0..candidates.count() {
    members = candidates.members(id)
    for at, person in members[1..] {
      invariant every done in 0..id { are_joined(sets, candidates.people_in(done)) }
      invariant are_joined(sets, members[..at + 1])

      _ = sets.union(members[0], person)
    }
  }

  sets.labels(candidates.person_count)
}
