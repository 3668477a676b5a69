// Finds the most valuable packing by branch and bound, a branch at a time.

import ./budget { Budget, OutOfBudget, steps_paid }
import ./candidates { Candidates }
import ./dive { Dive }
import ./packing { Packing }
import ./prices { Prices }
import ./relaxation { Relaxation }

// A branch is split once this many rounds of pricing have closed less than a tenth of its gap.
const patience = 3

// The gap is how far a branch's prices are from ruling it out.
type Progress { gap: F64 = F64.infinity(), slow_rounds: Int = 0 }

fn Progress.record(edit self, gap: F64) {
  if gap < 0.9 * @gap { self = Progress { gap } } else { @slow_rounds += 1 }
}

fn Progress.has_stalled(self) -> Bool { @slow_rounds >= patience }

// The packings that use only the relaxation's candidates. None of them is worth more than
// `ceiling`.
data Branch { relaxation: Relaxation, ceiling: Int, progress: Progress = Progress {} }

// Any packing that's worth more than `best` is in one of the `open` branches.
pub type Search {
  pub readonly candidates: Candidates,
  pub readonly best: Packing,
  // Every packing's value is a multiple of this.
  unit: Int,
  open: Heap<Branch>,
  dive: Dive? = none,
  // The steps spent on branches, less those spent on dives. A dive starts only when it's positive.
  dive_credit: Int = 0,
}

// Starts from a greedy packing, so that there's an answer even if the search gets no further.
pub fn Search.new(listed: Candidates) -> Search {
  candidates = listed.best_arrangements()
  ids = candidates.ids()
  best = Packing.greedy(candidates, ids)

  var unit = 0
  for id in ids { unit = unit.gcd(candidates.value(id)) }

  typical_price = F64(max(best.value, 1)) / F64(max(candidates.total_size(best.chosen), 1))
  prices = Prices.covering(candidates, ids, List.filled(candidates.person_count, 0.0))
  root = Branch {
    relaxation: Relaxation.new(candidates, typical_price),
    ceiling: Int(prices.ceiling()),
  }

  Search { candidates, best, unit: max(unit, 1), open: Heap.of([root], is_more_promising) }
}

fn is_more_promising(a: Branch, b: Branch) -> Bool {
  (a.ceiling, -a.relaxation.shares.size) > (b.ceiling, -b.relaxation.shares.size)
}

// No packing is worth more than this.
pub fn Search.ceiling(self) -> Int {
  branch = @open.peek() else return @best.value
  max(branch.ceiling - branch.ceiling % @unit, @best.value)
}

pub fn Search.is_finished(self) -> Bool { @ceiling() == @best.value }

// The best packing came from a branch that may have dropped a candidate that still fits beside it.
pub fn Search.best_topped_up(self) -> Packing {
  Packing.greedy(@candidates, @best.chosen + @candidates.ids())
}

// Does a round of work, or nothing if the budget doesn't cover one.
pub fn Search.advance(edit self, edit budget: Budget) fails OutOfBudget {
  claim budget.left + steps_paid() == old budget.left
  claim if fails { identical(self, old self) }

  // A call runs one round at most, whether on a dive or on a branch, and pays for it first.
  claim Relaxation.improve.calls.size <= 1
  claim before Relaxation.improve(relaxation, candidates) {
    last Budget.spend(_, steps) returned _ and steps == relaxation.steps_per_round(candidates)
  }

  edit dive = @dive else return @advance_branch(edit budget)
  steps = dive.relaxation.steps_per_round(@candidates)
  budget.spend(steps)
  @dive_credit -= steps

  packing = dive.advance(@candidates)
  if dive.is_finished() { @dive = none }
  @consider(packing)
}

// Works on the most promising branch.
fn Search.advance_branch(edit self, edit budget: Budget) fails OutOfBudget {
  next = @open.peek() else return
  steps = next.relaxation.steps_per_round(@candidates)
  budget.spend(steps)
  @dive_credit += steps

  var branch = @open.pop(is_more_promising) else panic("it was just seen")
  @tighten(edit branch)
  if branch.ceiling < @target() { return }

  if branch.progress.has_stalled() { @split(branch) } else { @open.push(branch, is_more_promising) }
}

// The least that a better packing would be worth.
fn Search.target(self) -> Int { @best.value + @unit }

fn Search.consider(edit self, take packing: Packing) {
  if packing.value > @best.value { @best = packing }
}

// Lowers a branch's ceiling, and drops the candidates that can't be in a better packing.
fn Search.tighten(edit self, edit branch: Branch) {
  edit relaxation = branch.relaxation
  relaxation.improve(@candidates)
  @consider(Packing.greedy(@candidates, relaxation.ids_by_share()))

  prices = Prices.covering(@candidates, relaxation.ids(), relaxation.prices())
  relaxation.retain(
    @candidates,
    id => prices.may_reach(@target(), @candidates.members(id), @candidates.value(id)),
  )
  branch.ceiling = Int(min(prices.ceiling(), branch.ceiling))
  branch.progress.record(F64(prices.ceiling() - @best.value))
}

fn Search.split(edit self, branch: Branch) {
  order = branch.relaxation.ids_by_share()

  // If nothing overlaps, the branch's best packing is all of it.
  (a, b) =
    contested_pair(@candidates, order) else return @consider(Packing.greedy(@candidates, order))

  if @dive_credit > 0 { @dive = Dive.new(branch.relaxation) }

  // In any packing, these two people are together or apart.
  for is_together in [true, false] {
    var relaxation = branch.relaxation
    relaxation.retain(@candidates, id => fits(@candidates.members(id), a, b, is_together))
    @open.push(Branch { relaxation, ceiling: branch.ceiling }, is_more_promising)
  }
}

fn fits(members: [u32], a: u32, b: u32, is_together: Bool) -> Bool {
  if is_together {
    members.has(a) == members.has(b)
  } else {
    not (members.has(a) and members.has(b))
  }
}

// Finds the first two candidates that overlap, and returns a person who is in both and a person who
// is in just one. So each half of a split on that pair loses one of the two.
fn contested_pair(candidates: Candidates, order: [Int]) -> (u32, u32)? {
  claim if result is none { candidates.are_apart(order) }

  var holders: List<Int?> = List.filled(candidates.person_count, none)
  for at, id in order {
    invariant candidates.are_apart(order[..at])
    invariant every earlier in order[..at] {
      every other in candidates.people_in(earlier) {
        other < holders.size and holders[other] is not none
      }
    }

    spec before = holders
    for done, person in candidates.members(id) {
      invariant every other, holder in before { holder is none or holders[other] is not none }
      invariant every other in candidates.people_in(id)[..done] {
        other < holders.size and before[other] is none and holders[other] is not none
      }

      if holders[person] is some(rival) {
        return (person, in_just_one(candidates.members(id), candidates.members(rival)))
      }

      holders[person] = id
    }
  }

  none
}

fn in_just_one(these: [u32], those: [u32]) -> u32 {
  (these + those).first_where(person => these.has(person) != those.has(person))
    else panic("only one arrangement of the same people is searched")
}
