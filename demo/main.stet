// Nurses trade shifts. No two of them want each other's, and Dee has a shift to give away.

import swaps { Market, Offer, Plan }

fn print_plan(title: Str, plan: Plan) {
  verdict = match plan.quality {
    :best => "the best there is"
    :unfinished(ceiling) => "and no plan is worth more than {ceiling}"
  }

  Console.print("{title}: worth {plan.value}, {verdict}")
  for swap in plan.swaps { Console.print("  {swap}") }
}

fn main() {
  offers = [
    Offer { giver: "Ann", receiver: "Bo", value: 3 },
    Offer { giver: "Bo", receiver: "Cy", value: 3 },
    Offer { giver: "Cy", receiver: "Ann", value: 3 },
    Offer { giver: "Dee", receiver: "Eli", value: 2 },
    Offer { giver: "Eli", receiver: "Bo", value: 5 },
    Offer { giver: "Eli", receiver: "Fay", value: 4 },
    Offer { giver: "Eli", receiver: "Gus", value: 1 },
    Offer { giver: "Fay", receiver: "Gus", value: 4 },
  ]

  var market = Market.new(offers, longest_circle: 3, donors: ["Dee"], longest_chain: 4)
  plan = market.plan()
  print_plan("The first plan", plan)

  for swap in plan.swaps { market.confirm(swap) }
  market.withdraw("Fay")
  print_plan("Without Fay", market.plan())
}
