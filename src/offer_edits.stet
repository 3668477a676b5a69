// Changes to a market's offers that keep its roster in step with them.
//
// Being in step is a condition in these claims and not a `proved require`, which the release of
// every program that imports the package would have to prove again.

import ./roster { Roster }
import ./terms { Offer }

type Values = Map<(Text, Text), u32>

// The roster mentions the giver and then the receiver of each of the first `count` offers, in
// order.
pub spec fn are_in_step(values: Values, people: Roster, count: Int) -> Bool {
  count <= values.size and people.mention_count() == 2 * count and every at in 0..count {
    people.is_mention_of(2 * at, values.key_at(at).0)
      and people.is_mention_of(2 * at + 1, values.key_at(at).1)
  }
}

pub fn set_offer(edit values: Values, edit people: Roster, offer: Offer) {
  spec was_in_step = are_in_step(old values, old people, old values.size)

  claim if was_in_step { are_in_step(values, people, values.size) }
  claim every pair: (Text, Text) {
    values.get(pair)
      == if pair == (offer.giver, offer.receiver) { offer.value } else { (old values).get(pair) }
  }

  claim if was_in_step {
    every person: Text {
      people.has(person)
        == ((old people).has(person) or person == offer.giver or person == offer.receiver)
    }
  }

  if values.put((offer.giver, offer.receiver), offer.value) is none {
    people.push_mention(offer.giver)
    people.push_mention(offer.receiver)
  }
}

// The last offer moves into the gap, and so do its two mentions.
pub fn remove_offer(edit values: Values, edit people: Roster, at: Size) {
  require at < values.size
  claim if are_in_step(old values, old people, old values.size) {
    are_in_step(values, people, values.size)
  }

  claim every person: Text { people.has(person) == (old people).has(person) }
  claim every pair: (Text, Text) {
    values.get(pair) == if pair == (old values).key_at(at) { none } else { (old values).get(pair) }
  }

  values.swap_remove(values.key_at(at))
  people.swap_remove_mention(2 * at + 1)
  people.swap_remove_mention(2 * at)
}

// Removes every offer to or from a person.
pub fn remove_offers_of(edit values: Values, edit people: Roster, person: Str) {
  spec was_in_step = are_in_step(old values, old people, old values.size)

  claim if was_in_step { are_in_step(values, people, values.size) }
  claim every other: Text { people.has(other) == (old people).has(other) }
  claim if was_in_step {
    every pair: (Text, Text) {
      values.get(pair)
        == if pair.0 == person or pair.1 == person { none } else { (old values).get(pair) }
    }
  }

  while people.find_mention(person) is some(mention) {
    invariant if was_in_step {
      are_in_step(values, people, values.size) and every pair: (Text, Text) {
        pair.0 == person or pair.1 == person or values.get(pair) == (old values).get(pair)
      }
    }

    remove_offer(edit values, edit people, mention / 2)
  }
}
