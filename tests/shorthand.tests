// Short ways to write markets in which each person's name is one letter.

import swaps { Handover, Offer, Plan, Swap }

pub fn people(letters: Str) -> List<Text> { letters.char_list().map(letter => "{letter}") }

pub fn circle(letters: Str) -> Swap { Swap.circle(people(letters)) }

pub fn chain(letters: Str) -> Swap { Swap.chain(people(letters)) }

// "ab bc5" is an offer from a to b that's worth 1, and one from b to c that's worth 5.
pub fn offers(words: Str) -> List<Offer> {
  words.words().map(word => {
    value = if word.size == 2 { 1 } else { word[2..].to_int() else panic("not a value") }
    Offer { giver: word[..1], receiver: word[1..2], value: u32(value) }
  })
}

pub fn handovers(words: Str) -> List<Handover> {
  offers(words).map(offer => Handover { giver: offer.giver, receiver: offer.receiver })
}

pub fn best(swaps: [Swap], value: Int) -> Plan { Plan { swaps, value, quality: :best } }

// People who all suit each other at 1. Their names are numbers after the prefix.
pub fn crowd(count: Size, prefix: Str = "#") -> List<Offer> {
  var found = List<Offer>()
  for giver in 0..count {
    for receiver in 0..count {
      if giver != receiver {
        found.push(Offer { giver: "{prefix}{giver}", receiver: "{prefix}{receiver}" })
      }
    }
  }

  found
}

// Each person's item suits everyone on the next shift, and the first shift follows the last.
pub fn rotating_shifts(shift_count: Size, people_each: Size) -> List<Offer> {
  var found = List<Offer>()
  for shift in 0..shift_count {
    next = (shift + 1) % shift_count
    for giver in 0..people_each {
      for receiver in 0..people_each {
        found.push(Offer { giver: "{shift}/{giver}", receiver: "{next}/{receiver}" })
      }
    }
  }

  found
}
