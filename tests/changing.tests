// Markets whose offers and donors change.

import swaps { Market, Offer }
import ./shorthand { circle, offers, people }

test "offers and donors are listed once each, in byte order" {
  market = Market.new(offers("ba2 ac0 ab3 Ba aB ab3"), 3, people("édDd"))
  expect market.offers() == offers("Ba aB ab3 ac0 ba2") and market.donors() == people("Ddé")
}

test "a giver's offers all come before those of a longer name that starts the same way" {
  (first, second) = (Offer { giver: "a", receiver: "z" }, Offer { giver: "a b", receiver: "c" })
  expect Market.new([second, first], 3).offers() == [first, second]
}

test "a withdrawn person's offers aren't listed, though they still have a value" {
  var market = Market.new(offers("ab da2 ad3"), 3, people("de"))
  market.withdraw("d")
  expect market.offers() == offers("ab") and market.donors() == ["e"]
  expect market.value_of(circle("ad")) == 5
}
