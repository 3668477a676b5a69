// Turns a relaxation into a good packing quickly, without ever going back. It takes the candidates
// with the largest shares, lets the other shares settle again, and repeats.

import ./candidates { Candidates }
import ./packing { Packing }
import ./relaxation { Relaxation }

// How many rounds the shares get to settle.
const rounds_per_choice = 2

// Each choice takes at least one in this many of the candidates that a whole packing would.
const pace = 10

// A share this large is taken anyway.
const sure_share = 0.9

// `relaxation` has only the candidates that overlap none of those that are `taken`.
pub type Dive { pub readonly relaxation: Relaxation, taken: List<Int> = [], rounds: Int = 0 }

pub fn Dive.new(take relaxation: Relaxation) -> Dive { Dive { relaxation } }

pub fn Dive.is_finished(self) -> Bool { @relaxation.shares.is_empty() }

// Runs a round, and returns the packing that the dive would end with if it had to stop now.
pub fn Dive.advance(edit self, candidates: Candidates) -> Packing {
  @relaxation.improve(candidates)
  packing = Packing.greedy(candidates, @taken + @relaxation.ids_by_share())
  @rounds += 1
  if @rounds % rounds_per_choice == 0 { @take_first(packing.chosen[@taken.size..], candidates) }
  packing
}

fn Dive.take_first(edit self, preferred: [Int], candidates: Candidates) {
  sure = @relaxation.shares.count(share => share.amount >= sure_share)
  var is_taken = List.filled(candidates.person_count, false)
  for id in preferred.first_items(max(sure, preferred.size.ceil_div(pace))) {
    @taken.push(id)
    for person in candidates.members(id) { is_taken[person] = true }
  }

  @relaxation.retain(candidates, id => not candidates.members(id).any(person => is_taken[person]))
}
