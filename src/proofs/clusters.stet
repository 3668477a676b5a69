// Why the clusters' ceilings add up to a ceiling for all of the candidates.

part of clusters

pub spec fn hold_every_candidate(clusters: [Cluster], listed: Candidates) -> Bool {
  every id in 0..listed.count() {
    any cluster in clusters { cluster.has(listed, id) }
  }
}

spec fn Cluster.has(self, listed: Candidates, id: Int) -> Bool {
  any own in 0..@candidates.count() { @has_as(own, listed, id) }
}

// Whether the cluster's candidate `own` is the listed one, with its people renumbered.
spec fn Cluster.has_as(self, own: Int, listed: Candidates, id: Int) -> Bool {
  @candidates.worth_of(own) == listed.worth_of(id)
    and @candidates.people_in(own).size == listed.people_in(id).size
    and every at, person in @candidates.people_in(own) {
      @people.get(person) == listed.people_in(id)[at]
    }
}

spec fn Cluster.own_id(self, listed: Candidates, id: Int) -> Int {
  claim if @has(listed, id) {
    0 <= result < @candidates.count() and @has_as(result, listed, id)
  }

  for own in 0..@candidates.count() {
    if @has_as(own, listed, id) { return own }
  }

  0
}

spec fn are_joined(sets: UnionFind, people: [u32]) -> Bool {
  every person in people {
    sets.smallest_in_set(person) == sets.smallest_in_set(people[0])
  }
}

pub proof fn ceilings_add_up(clusters: [Cluster], ceilings: [Int], listed: Candidates) {
  require hold_every_candidate(clusters, listed), have_ceilings(clusters, ceilings)
  claim listed.have_ceiling(ceilings.sum())

  prove every rival: Rival {
    if listed.is_packing(rival.ids) { listed.worth(rival.ids) <= ceilings.sum() }
  } by {
    packing_is_within_ceilings(clusters, ceilings, listed, rival.ids)
  }
}

pub spec fn have_ceilings(clusters: [Cluster], ceilings: [Int]) -> Bool {
  ceilings.size == clusters.size
    and every at, cluster in clusters { cluster.candidates.have_ceiling(ceilings[at]) }
}

// Splits a packing into the part that's in the last cluster, and the rest.
proof fn packing_is_within_ceilings(
  clusters: [Cluster],
  ceilings: [Int],
  listed: Candidates,
  packing: [Int],
) {
  require have_ceilings(clusters, ceilings), listed.is_packing(packing)
  require every id in packing {
    any cluster in clusters { cluster.has(listed, id) }
  }

  claim listed.worth(packing) <= ceilings.sum()
  decreases clusters.size

  if clusters.last() is some(cluster) {
    last = clusters.size - 1
    inside = packing.filter(id => cluster.has(listed, id))
    outside = packing.filter(id => not cluster.has(listed, id))
    prove listed.worth(packing) == listed.worth(inside) + listed.worth(outside)
    renumbered = Rival { ids: inside.map(id => cluster.own_id(listed, id)) }
    renumbered_is_a_packing(listed, inside, cluster, renumbered)
    packing_is_within_ceilings(clusters[..last], ceilings[..last], listed, outside)
  }
}

proof fn renumbered_is_a_packing(
  listed: Candidates,
  packing: [Int],
  cluster: Cluster,
  renumbered: Rival,
) {
  require listed.is_packing(packing), renumbered.ids.size == packing.size
  require every at, own in renumbered.ids {
    0 <= own < cluster.candidates.count() and cluster.has_as(own, listed, packing[at])
  }

  claim cluster.candidates.is_packing(renumbered.ids)
  claim cluster.candidates.worth(renumbered.ids) == listed.worth(packing)
}
