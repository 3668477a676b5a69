test "offers are in one group exactly when a path of offers links them, in either direction" {
  var people = Roster.new()
  for name in "ab xy cd cb zy".replace(" ", "").chars { people.push_mention("{name}") }

  groups = find_groups(people, 5).group_by(offer => offer.group)
  expect groups.map((_, offers) => offers.map(offer => offer.at)) == [[0, 2, 3], [1, 4]]
}
