// The reasons that a market gives for refusing a change, and their messages.

import ./offer_book { Offer }
import ./swap { Handover, Swap }

pub type BadOffer = to_self(Offer) | conflicting_value(Offer)

BadOffer is Shown {
  fn text(self) -> Text {
    match self {
      :to_self(offer) => "{offer.giver} has an offer to themselves"
      :conflicting_value(offer) => "the offer from {offer.giver} to {offer.receiver} has two values"
    }
  }
}

pub spec fn BadOffer.is_true_of(self, offers: [Offer]) -> Bool {
  match self {
    :to_self(offer) => offers.has(offer) and offer.giver == offer.receiver
    :conflicting_value(offer) => offers.has(offer) and any other in offers {
      other.giver == offer.giver and other.receiver == offer.receiver and other.value != offer.value
    }
  }
}

// Why a swap can't take place. `too_long` holds the limit, and the others hold names.
pub type Refusal =
  | too_short
  | too_long(Size)
  | not_a_donor(Text)
  | withdrawn(Text)
  | takes_part_twice(Text)
  | not_offered(Text, Text)

Refusal is Shown {
  fn text(self) -> Text {
    match self {
      :too_short => "a swap needs at least two people"
      :too_long(limit) => "the swap is longer than its limit of {limit}"
      :not_a_donor(person) => "{person} isn't a donor, so can't start a chain"
      :withdrawn(person) => "{person} has withdrawn"
      :takes_part_twice(person) => "{person} would take part twice"
      :not_offered(giver, receiver) => "there's no offer from {giver} to {receiver}"
    }
  }
}

pub data UnknownPerson { name: Text }

UnknownPerson is Shown {
  fn text(self) -> Text { "{@name} is in no offer, and isn't a donor" }
}

pub data WithdrawnPerson { name: Text }

WithdrawnPerson is Shown {
  fn text(self) -> Text { "{@name} has withdrawn" }
}

pub type CantTakeBack = not_standing(Handover) | in_confirmed_swap(Handover)

CantTakeBack is Shown {
  fn text(self) -> Text {
    match self {
      :not_standing(offer) => "no offer stands from {offer.giver} to {offer.receiver}"
      :in_confirmed_swap(offer) =>
        "a confirmed swap uses the offer from {offer.giver} to {offer.receiver}"
    }
  }
}

pub data NotConfirmed { swap: Swap }

NotConfirmed is Shown {
  fn text(self) -> Text { "{@swap} isn't confirmed as it's written" }
}

// `swap` is confirmed, and has more people than the `limit` that was asked for.
pub data ConfirmedTooLong { swap: Swap, limit: Size }

ConfirmedTooLong is Shown {
  fn text(self) -> Text {
    "{@swap} is confirmed, and is longer than a limit of {@limit}"
  }
}
