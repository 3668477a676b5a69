import ./ledger { Booking }
import ./offer_book { Offer }

// Checks a plan for a market in which a and b have confirmed a swap.
fn passes(circles: [List<Text>]) -> Bool {
  offers =
    ["ab", "ba", "bc", "cb", "cd"].map(pair => Offer { giver: pair[..1], receiver: pair[1..] })
  var confirmed = Ledger.new()
  confirmed.book(Booking { swap: Swap.circle(["a", "b"]) })
  swaps = circles.map(people => Swap.circle(people))
  follows_the_rules(swaps, Terms.new(offers, [], 3, 3), confirmed)
}

test "the check refuses a swap that wasn't offered, an overlap, and a lost confirmation" {
  expect passes([["a", "b"]])
  expect not passes([["a", "b"], ["c", "d"]])
  expect not passes([["a", "b"], ["b", "c"]])
  expect not passes([["b", "c"]])
}
