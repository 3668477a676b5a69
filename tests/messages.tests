import swaps {
  BadOffer, CantTakeBack, ConfirmedTooLong, Handover, NotConfirmed, Offer, OutOfBudget, Refusal,
  Swap, UnknownPerson, WithdrawnPerson,
}

test "a bad offer's message names its people" {
  to_self: BadOffer = :to_self(Offer { giver: "Ann", receiver: "Ann" })
  conflicting: BadOffer = :conflicting_value(Offer { giver: "Ann", receiver: "Bo" })
  expect "{to_self}" == "Ann has an offer to themselves"
  expect "{conflicting}" == "the offer from Ann to Bo has two values"
}

test "the message for an offer that can't be taken back names its people" {
  offer = Handover { giver: "Ann", receiver: "Bo" }
  expect "{CantTakeBack.not_standing(offer)}" == "no offer stands from Ann to Bo"
  expect "{CantTakeBack.in_confirmed_swap(offer)}"
    == "a confirmed swap uses the offer from Ann to Bo"
}

fn message(refusal: Refusal) -> Text { "{refusal}" }

test message {
  :too_short                => "a swap needs at least two people"
  :too_long(3)              => "the swap is longer than its limit of 3"
  :not_a_donor("Ann")       => "Ann isn't a donor, so can't start a chain"
  :withdrawn("Ann")         => "Ann has withdrawn"
  :takes_part_twice("Ann")  => "Ann would take part twice"
  :not_offered("Ann", "Bo") => "there's no offer from Ann to Bo"
}

expect "{UnknownPerson { name: "Ann" }}" == "Ann is in no offer, and isn't a donor"
expect "{WithdrawnPerson { name: "Ann" }}" == "Ann has withdrawn"

expect "{NotConfirmed { swap: Swap.chain(["Dee", "Ann"]) }}"
  == "Dee -> Ann isn't confirmed as it's written"

expect "{ConfirmedTooLong { swap: Swap.chain(["Dee", "Ann"]), limit: 1 }}"
  == "Dee -> Ann is confirmed, and is longer than a limit of 1"

expect "{OutOfBudget {}}" == "the budget ran out"
