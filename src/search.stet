// Finds the most valuable packing by branch and bound, a branch at a time.

import ./budget { Budget, OutOfBudget }
import ./candidates { Candidates }
import ./packing { Packing }
import ./prices { Prices }

// Pricing a branch and splitting it takes about this many steps for each person in each candidate.
const steps_per_member = 10

// The packings that use only the `live` candidates. None of them is worth more than `ceiling`.
data Branch { live: List<Int>, ceiling: Int }

// Any packing that's worth more than `best` is in one of the `open` branches.
pub type Search {
  pub readonly candidates: Candidates,
  pub readonly best: Packing,
  // Every packing's value is a multiple of this.
  unit: Int,
  open: Heap<Branch>,
}

// Starts from a greedy packing, so that there's an answer even if the search gets no further.
pub fn Search.new(take candidates: Candidates) -> Search {
  var live = candidates.best_arrangements()
  live.sort_by_int(id => -candidates.value(id))
  best = Packing.greedy(candidates, live)

  var unit = 0, open = Heap<Branch>()
  for id in live { unit = unit.gcd(candidates.value(id)) }
  open.push(
    Branch { ceiling: Int(Prices.covering(candidates, live).ceiling()), live },
    is_more_promising,
  )
  Search { candidates, best, unit: max(unit, 1), open }
}

fn is_more_promising(a: Branch, b: Branch) -> Bool {
  (a.ceiling, -a.live.size) > (b.ceiling, -b.live.size)
}

// No packing is worth more than this.
pub fn Search.ceiling(self) -> Int {
  branch = @open.peek() else return @best.value
  max(branch.ceiling - branch.ceiling % @unit, @best.value)
}

pub fn Search.is_finished(self) -> Bool { @ceiling() == @best.value }

// Explores the most promising branch. If the budget runs out, that branch stays open.
pub fn Search.advance(edit self, edit budget: Budget) fails OutOfBudget {
  branch = @open.peek() else return
  parts = @explore(branch, edit budget)
  @open.pop(is_more_promising)
  for part in take parts { @open.push(part, is_more_promising) }
}

// Returns the parts of a branch that may still hold a better packing.
fn Search.explore(edit self, take branch: Branch, edit budget: Budget) -> List<Branch>
    fails OutOfBudget {
  budget.spend(steps_per_member * (@candidates.total_size(branch.live) + @candidates.person_count))
  prices = Prices.covering(@candidates, branch.live)
  ceiling = Int(min(prices.ceiling(), branch.ceiling))
  branch.live.retain(id => prices.may_reach(@best.value + @unit, @candidates, id))

  packing = Packing.greedy(@candidates, branch.live)
  if packing.value > @best.value { @best = packing }

  // With no overlap, the greedy packing took everything.
  (a, b) = contested_pair(@candidates, branch.live) else return []

  // In any packing, these two people are together or apart.
  [true, false].map(is_together => {
    Branch {
      live: branch.live.filter(id => fits(@candidates.members(id), a, b, is_together)),
      ceiling,
    }
  })
}

fn fits(members: [u32], a: u32, b: u32, is_together: Bool) -> Bool {
  if is_together {
    members.has(a) == members.has(b)
  } else {
    not (members.has(a) and members.has(b))
  }
}

// Finds the first two candidates that overlap, and returns a person who is in both and a person who
// is in just one. So each half of a split on that pair loses one of the two.
fn contested_pair(candidates: Candidates, order: [Int]) -> (u32, u32)? {
  var holders: List<Int?> = List.filled(candidates.person_count, none)
  for id in order {
    for person in candidates.members(id) {
      if holders[person] is some(rival) {
        return (person, in_just_one(candidates.members(id), candidates.members(rival)))
      }

      holders[person] = id
    }
  }

  none
}

fn in_just_one(these: [u32], those: [u32]) -> u32 {
  (these + those).first_where(person => these.has(person) != those.has(person))
    else panic("only one arrangement of the same people is searched")
}
