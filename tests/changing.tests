// Markets whose offers and donors change.

import swaps { BadOffer, Handover, Market, Offer, UnknownPerson, WithdrawnPerson }
import ./shorthand { best, chain, circle, handovers, offers, people }

test "offers and donors are listed once each, in byte order" {
  market = Market.new(offers("ba2 ac0 ab3 Ba aB ab3"), 3, people("édDd"))
  expect market.offers() == offers("Ba aB ab3 ac0 ba2") and market.donors() == people("Ddé")
}

test "a giver's offers all come before those of a longer name that starts the same way" {
  (first, second) = (Offer { giver: "a", receiver: "z" }, Offer { giver: "a b", receiver: "c" })
  expect Market.new([second, first], 3).offers() == [first, second]
}

test "a withdrawn person's offers aren't listed, and have no value" {
  var market = Market.new(offers("ab da2 ad3"), 3, people("de"))
  market.withdraw("d")
  expect market.offers() == offers("ab") and market.donors() == ["e"]
  expect market.value_of(circle("ad")) is none
}

test "people join by offers or as donors, and plans go by the latest values" {
  var market = Market.new(offers("ab3 ba1"), 3)
  expect market.plan() == best([circle("ab")], 4)
  market.add_offers(offers("bc2 ca4"))
  expect market.plan() == best([circle("abc")], 9)
  market.add_offers(offers("ba7"))
  expect market.plan() == best([circle("ab")], 10)

  for _ in 0..2 { market.add_donor("d") }
  market.add_offers(offers("dc2"))
  expect market.plan() == best([circle("ab"), chain("dc")], 12)
  expect market.offers() == offers("ab3 ba7 bc2 ca4 dc2") and market.donors() == ["d"]
}

test "a refused addition says why, and adds no offer and nobody" {
  var market = Market.new(offers("ab3 ba1 ca1"), 3, ["c"])
  market.withdraw("c")
  expect market.add_offers(offers("ea bb")) fails BadOffer(:to_self(Offer { giver: "b", .. }))
  expect market.add_offers(offers("ab5 ab6")) fails BadOffer(:conflicting_value(Offer {
    giver: "a",
    receiver: "b",
    ..,
  }))

  expect market.add_offers(offers(each("ea bc", "ea cb"))) fails WithdrawnPerson { name: "c" }
  expect market.add_donor("c") fails WithdrawnPerson { name: "c" }
  expect market.offers() == offers("ab3 ba1") and market.donors() == []
  expect market.withdraw("e") fails UnknownPerson { name: "e" }
}

test "a fault in the list itself is reported first, and then the first person who has withdrawn" {
  var market = Market.new(offers("ab"), 3)
  for person in people("ab") { market.withdraw(person) }
  expect market.add_offers(offers("ba cc")) fails BadOffer(:to_self(_))
  expect market.add_offers(offers("ba ac")) fails WithdrawnPerson { name: "b" }
}

test "whoever joins can withdraw" {
  var market = Market.new([], 3)
  market.add_offers([])
  market.add_offers(offers("ab ab"))
  market.add_donor("d")
  expect market.withdraw(each("a", "b", "d")) succeeds
}

test "offers are taken back together or not at all" {
  var market = Market.new(offers("ab3 ba1 bc2 cd1 dc1"), 3)
  market.confirm(circle("ab"))
  expect market.take_back(handovers("cd ba")) fails :in_confirmed_swap(Handover {
    giver: "b",
    receiver: "a",
  })

  market.take_back([])
  expect market.plan() == best([circle("ab"), circle("cd")], 6)

  market.take_back(handovers("bc cd dc cd"))
  expect market.plan() == best([circle("ab")], 4)
  expect market.take_back(handovers(each("cd", "cd ab"))) fails :not_standing(Handover {
    giver: "c",
    receiver: "d",
  })

  expect market.withdraw("d") succeeds
}

test "a chain holds only the offers that it uses, and lets go of those past a cut" {
  var market = Market.new(offers("da ab bc ce ed ad db"), 5, ["d"])
  market.confirm(chain("dabce"))
  market.take_back(handovers("ed db"))
  expect market.take_back(handovers(each("da", "ab", "bc", "ce"))) fails :in_confirmed_swap(_)

  market.withdraw("b")
  market.take_back(handovers("ce ad"))
  expect market.take_back(handovers("da")) fails :in_confirmed_swap(_)
}

test "a new donor who is in a confirmed swap starts no chain until they're released" {
  var market = Market.new(offers("ab1 ba1 bc9"), 3)
  market.confirm(circle("ab"))
  market.add_donor("b")
  expect market.candidates() == [] and market.plan() == best([circle("ab")], 2)

  market.withdraw("a")
  expect market.plan() == best([chain("bc")], 9)
  expect market.take_back(handovers("ab")) fails :not_standing(Handover {
    giver: "a",
    receiver: "b",
  })
}
