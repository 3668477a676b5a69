// Takes back a market's only offer, and prints how many stand.

import swaps { Handover, Market, Offer }

fn main() {
  var market = Market.new([Offer { giver: "Ann", receiver: "Bo" }], longest_circle: 3)
  market.take_back([Handover { giver: "Ann", receiver: "Bo" }])
  Console.print("{market.offers().size}")
}
