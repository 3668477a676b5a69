// Separates candidates into groups that have nobody in common. Searched together, every choice in
// one group would be tried again for each choice in the others.

import graph { UnionFind }
import ./candidates { Candidates }

// A group numbers its own people from 0, and `people` holds the numbers that they had before.
pub data Group { people: List<u32>, candidates: Candidates }

pub fn separate_groups(candidates: Candidates) -> List<Group> {
  var sets = UnionFind.new()
  for id in 0..candidates.count() {
    members = candidates.members(id)
    for person in members[1..] { _ = sets.union(members[0], person) }
  }

  labels = sets.labels(candidates.person_count)
  var people = List.filled(labels.size, List<u32>()), new_numbers = List<u32>()
  for person, label in labels {
    new_numbers.push(u32(people[label].size))
    people[label].push(u32(person))
  }

  var groups = people.map(own => Group { people: own, candidates: Candidates.new(own.size) })
  for id in 0..candidates.count() {
    members = candidates.members(id)
    renumbered = members.map(person => new_numbers[person])
    groups[labels[members[0]]].candidates.add(candidates.kind(id), renumbered, candidates.value(id))
  }

  groups.retain(group => group.candidates.count() > 0)
  groups
}
