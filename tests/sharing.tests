// Separate groups that share a market, and so a budget.

import swaps { Market, Offer, Swap }
import ./shorthand { chain, circle, crowd, offers }

fn expect_beside_a_crowd(own: [Offer], limit: Size, donors: [Text], wanted: Swap) {
  plan = Market.new(each(own + crowd(160), crowd(160) + own), limit, donors).plan()
  expect plan.swaps.has(wanted)
  expect plan.swaps.sum(swap => swap.people.size) - wanted.people.size >= 159
}

test "a trio gets its circle, before a crowd or after it" {
  expect_beside_a_crowd(offers("ab1000 bc1000 ca1000 ba"), 3, [], circle("abc"))
}

test "so does a circle of four" {
  expect_beside_a_crowd(offers("ab1000 bc1000 cd1000 da1000 ba"), 4, [], circle("abcd"))
}

test "a donor gets their best chain, before a crowd or after it" {
  expect_beside_a_crowd(offers("da ab bc1000 de5"), 4, ["d"], chain("dabc"))
}

test "each of a thousand trios between two crowds gets its circle" {
  var all = crowd(160, "first ")
  for trio in 0..1000 {
    all += offers("ab1000 bc1000 ca1000 ba").map(offer => Offer {
      ..offer,
      giver: "{offer.giver}{trio}",
      receiver: "{offer.receiver}{trio}",
    })
  }

  plan = Market.new(all + crowd(160, "last "), 3).plan()
  expect 3_000_318 <= plan.value <= 3_000_320
  for trio in 0..1000 {
    expect plan.swaps.has(Swap.circle(["a{trio}", "b{trio}", "c{trio}"]))
  }
}
