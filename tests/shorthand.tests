// Short ways to write markets in which each person's name is one letter.

import swaps { Handover, Offer, Plan, Swap }
import ./model { without_value }

pub fn people(letters: Str) -> List<Text> { letters.char_list().map(letter => "{letter}") }

pub fn circle(letters: Str) -> Swap { Swap.circle(people(letters)) }

pub fn chain(letters: Str) -> Swap { Swap.chain(people(letters)) }

// "ab bc5" is an offer from a to b that's worth 1, and one from b to c that's worth 5.
pub fn offers(words: Str) -> List<Offer> {
  words.words().map(word => {
    value = if word.size == 2 { 1 } else { word[2..].to_int() else panic("not a value") }
    Offer { giver: word[..1], receiver: word[1..2], value: u32(value) }
  })
}

// Names offers in the same way, to take them back.
pub fn handovers(words: Str) -> List<Handover> { offers(words).map(without_value) }

pub fn best(swaps: [Swap], value: Int) -> Plan { Plan { swaps, value, quality: :best } }
