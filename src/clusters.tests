test "candidates are in one cluster exactly when overlaps connect them" {
  var candidates = Candidates.new(8)
  candidates.add(:circle, [0, 2], 5)
  candidates.add(:chain, [7, 1], 6)
  candidates.add(:circle, [4, 6], 7)
  candidates.add(:circle, [6, 2], 8)

  clusters = find_clusters(candidates).sorted_by(cluster => cluster.people[0])
  expect clusters.map(cluster => cluster.people) == [[0, 2, 4, 6], [1, 7]]
  expect clusters[0].candidates.count() == 3 and clusters[0].candidates.members(2) == [3, 1]

  pair = clusters[1].candidates
  expect pair.kind(0) is :chain and pair.members(0) == [1, 0] and pair.value(0) == 6
}
