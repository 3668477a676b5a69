import ./offer_book { Offer }

test "offers are in one group exactly when a path of offers links them, in either direction" {
  pairs = ["ab", "xy", "cd", "cb", "zy"]
  book = OfferBook.new(pairs.map(pair => Offer { giver: pair[..1], receiver: pair[1..] }))
  groups = find_groups(book).group_by(offer => offer.group)
  expect groups.map((_, offers) => offers.map(offer => offer.at)) == [[0, 2, 3], [1, 4]]
}
