// Divides candidates into clusters that have nobody in common. Searched together, every choice in
// one cluster would be tried again for each choice in the others. A cluster is always inside one of
// the market's groups, and a group may have many clusters or none.

import graph { UnionFind }
import ./candidates { Candidates, Rival }

part proofs/clusters

// A cluster numbers its own people from 0, and `people` holds the numbers that they had before.
pub data Cluster { people: List<u32>, candidates: Candidates }

pub fn find_clusters(candidates: Candidates) -> List<Cluster> {
  claim hold_every_candidate(result, candidates)

  labels = cluster_labels(candidates)
  var people = List.filled(labels.size, List<u32>()), new_numbers = List<u32>()
  for person, label in labels {
    invariant new_numbers.size == person and every done in 0..person {
      labels[done] < people.size
        and people[labels[done]].get(new_numbers[done]) is some(found)
        and found == done
    }

    new_numbers.push(u32(people[label].size))
    people[label].push(u32(person))
  }

  var clusters = people.map(own => Cluster { people: own, candidates: Candidates.new(own.size) })
  for id in 0..candidates.count() {
    invariant every done in 0..id {
      any cluster in clusters { cluster.has(candidates, done) }
    }

    members = candidates.members(id)
    renumbered = members.map(person => new_numbers[person])
    clusters[labels[members[0]]].candidates.add(
      candidates.kind(id),
      renumbered,
      candidates.value(id),
    )
  }

  clusters.retain(cluster => cluster.candidates.count() > 0)
  clusters
}

// Gives each person a label, which they share with everyone in any of their candidates.
fn cluster_labels(candidates: Candidates) -> List<Size> {
  claim result.size == candidates.person_count
  claim every id in 0..candidates.count() {
    members = candidates.people_in(id)
    every person in members {
      if person < result.size and members[0] < result.size { result[person] == result[members[0]] }
    }
  }

  var sets = UnionFind.new()
  for id in 0..candidates.count() {
    members = candidates.members(id)
    for at, person in members[1..] {
      invariant every done in 0..id { are_joined(sets, candidates.people_in(done)) }
      invariant are_joined(sets, members[..at + 1])

      _ = sets.union(members[0], person)
    }
  }

  sets.labels(candidates.person_count)
}
