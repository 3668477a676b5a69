test "offers are in one section exactly when a path of offers links them, in either direction" {
  var people = Roster.new()
  for name in "ab xy cd cb zy".replace(" ", "").chars { people.push_mention("{name}") }

  sections = place_offers(people, 5).group_by(offer => offer.section)
  expect sections.map((_, offers) => offers.map(offer => offer.at)) == [[0, 2, 3], [1, 4]]
}
