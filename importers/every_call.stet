// Makes every call in README.md's table, and prints what the market then holds.

import swaps { Handover, Market, Offer }

fn main() {
  var market = Market.new([Offer { giver: "Ann", receiver: "Bo", value: 3 }], longest_circle: 3)
  market.add_offers([
    Offer { giver: "Bo", receiver: "Ann" },
    Offer { giver: "Dee", receiver: "Cy" },
    Offer { giver: "Dee", receiver: "Eli" },
    Offer { giver: "Dee", receiver: "Fay" },
  ])

  market.add_donor("Dee")
  market.take_back([Handover { giver: "Dee", receiver: "Cy" }])
  market.withdraw("Eli")
  market.set_limits(longest_chain: 0)
  for swap in market.plan().swaps { market.confirm(swap) }

  swap = copy market.confirmed_for("Ann") else panic("Ann's swap was just confirmed")
  value = market.value_of(swap) else panic("a confirmed swap has a value")
  Console.print("{market.confirmed()}, worth {value} in {swap.handovers().size} handovers")

  market.mark_done(swap)
  market.set_limits(longest_chain: market.limits().longest_circle)
  Console.print("{market.done().size} done, {market.offers().size} offered")
  Console.print("{market.donors().join(", ")} can start {market.candidates()}")
}
