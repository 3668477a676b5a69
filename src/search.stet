// Finds the most valuable packing by branch and bound, a branch at a time.

import ./budget { Budget, OutOfBudget, steps_paid }
import ./candidates { Candidates, Rival, some_are_worth_at_most_all, worth_is_a_multiple }
import ./dive { Dive }
import ./packing { Packing }
import ./prices { Prices, ceiling_holds, nothing_needed_is_dropped }
import ./relaxation { Relaxation }

part proofs/search

// A branch is split once this many rounds of pricing have closed less than a tenth of its gap.
const patience = 3

// The gap is how far a branch's prices are from ruling it out.
type Progress { gap: F64 = F64.infinity(), slow_rounds: Int = 0 }

fn Progress.record(edit self, gap: F64) {
  if gap < 0.9 * @gap { self = Progress { gap } } else { @slow_rounds += 1 }
}

fn Progress.has_stalled(self) -> Bool { @slow_rounds >= patience }

// The packings that use only the relaxation's candidates. None of them is worth more than
// `ceiling`.
data Branch { relaxation: Relaxation, ceiling: Int, progress: Progress = Progress {} }

pub type Search {
  pub readonly candidates: Candidates,
  pub readonly best: Packing,
  // Every packing's value is a multiple of this.
  unit: Int,
  open: Heap<Branch>,
  dive: Dive? = none,
  // The steps spent on branches, less those spent on dives. A dive starts only when it's positive.
  dive_credit: Int = 0,
}
  claim @candidates.are_multiples_of(@unit)
  claim @best.value == @candidates.worth(@best.chosen)
  claim is_heap(@open.items(), is_more_promising)
  claim every method {
    identical(@candidates, old @candidates) and @best.value >= old @best.value
  }
  claim every pub method {
    if (old self).has_lost_nothing() { @has_lost_nothing() }
  }

// Starts from a greedy packing, so that there's an answer even if the search gets no further.
pub fn Search.new(listed: Candidates) -> Search {
  claim result.has_lost_nothing()
  claim every ceiling: Int {
    if result.candidates.have_ceiling(ceiling) { listed.have_ceiling(ceiling) }
  }

  candidates = listed.best_arrangements()
  ids = candidates.ids()
  best = Packing.greedy(candidates, ids)

  var unit = 0
  for at, id in ids {
    invariant unit >= 0 and every done in 0..at {
      candidates.worth_of(done) == 0 or (unit > 0 and candidates.worth_of(done) % unit == 0)
    }

    unit = unit.gcd(candidates.value(id))
  }

  typical_price = F64(max(best.value, 1)) / F64(max(candidates.total_size(best.chosen), 1))
  prices = Prices.covering(candidates, ids, List.filled(candidates.person_count, 0.0))
  root = Branch {
    relaxation: Relaxation.new(candidates, typical_price),
    ceiling: Int(prices.ceiling()),
  }

  prove every id in 0..candidates.count() {
    ids[id] == id and prices.cover(candidates.people_in(id), candidates.worth_of(id))
  }

  prove every rival: Rival {
    if candidates.is_packing(rival.ids) { root.holds(candidates, rival) }
  } by {
    ceiling_holds(prices, candidates, rival.ids)
  }

  Search { candidates, best, unit: max(unit, 1), open: Heap.of([root], is_more_promising) }
}

fn is_more_promising(a: Branch, b: Branch) -> Bool {
  (a.ceiling, -a.relaxation.shares.size) > (b.ceiling, -b.relaxation.shares.size)
}

// No packing is worth more than this.
pub fn Search.ceiling(self) -> Int {
  claim if @has_lost_nothing() { @candidates.have_ceiling(result) }

  branch = @open.peek() else return @best.value
  prove every rival: Rival {
    if @is_open_to(rival) {
      @candidates.worth(rival.ids) <= branch.ceiling - branch.ceiling % @unit
    }
  } by {
    first_branch_bounds_all(self, rival)
  }

  max(branch.ceiling - branch.ceiling % @unit, @best.value)
}

pub fn Search.is_finished(self) -> Bool {
  claim if result and @has_lost_nothing() { @candidates.have_ceiling(@best.value) }

  @ceiling() == @best.value
}

// The best packing came from a branch that may have dropped a candidate that still fits beside it.
pub fn Search.best_topped_up(self) -> Packing {
  Packing.greedy(@candidates, @best.chosen + @candidates.ids())
}

// Does a round of work, or nothing if the budget doesn't cover one.
pub fn Search.advance(edit self, edit budget: Budget) fails OutOfBudget {
  claim budget.left + steps_paid() == old budget.left
  claim if fails { identical(self, old self) }

  // A call runs one round at most, whether on a dive or on a branch, and pays for it first.
  claim Relaxation.improve.calls.size <= 1
  claim before Relaxation.improve(relaxation, candidates) {
    last Budget.spend(_, steps) returned _ and steps == relaxation.steps_per_round(candidates)
  }

  edit dive = @dive else return @advance_branch(edit budget)
  steps = dive.relaxation.steps_per_round(@candidates)
  budget.spend(steps)
  @dive_credit -= steps

  packing = dive.advance(@candidates)
  if dive.is_finished() { @dive = none }
  @consider(packing)
}

// Works on the most promising branch.
fn Search.advance_branch(edit self, edit budget: Budget) fails OutOfBudget {
  claim if (old self).has_lost_nothing() { @has_lost_nothing() }

  next = @open.peek() else return
  steps = next.relaxation.steps_per_round(@candidates)
  budget.spend(steps)
  @dive_credit += steps

  var branch = @open.pop(is_more_promising) else panic("it was just seen")
  @tighten(edit branch)
  if branch.ceiling < @target() { return }

  if branch.progress.has_stalled() { @split(branch) } else { @open.push(branch, is_more_promising) }
}

// The least that a better packing would be worth.
fn Search.target(self) -> Int {
  claim every rival: Rival {
    if @is_beaten_by(rival) { @candidates.worth(rival.ids) >= result }
  } by {
    better_by_a_unit(self, rival)
  }

  @best.value + @unit
}

fn Search.consider(edit self, take packing: Packing) {
  proved require packing.value == @candidates.worth(packing.chosen)

  if packing.value > @best.value { @best = packing }
}

// Lowers a branch's ceiling, and drops the candidates that can't be in a better packing.
fn Search.tighten(edit self, edit branch: Branch) {
  claim identical(@open, old @open)
  claim every rival: Rival {
    if @is_beaten_by(rival) and (old branch).holds(@candidates, rival) {
      branch.holds(@candidates, rival)
    }
  }

  edit relaxation = branch.relaxation
  relaxation.improve(@candidates)
  @consider(Packing.greedy(@candidates, relaxation.ids_by_share()))

  prices = Prices.covering(@candidates, relaxation.ids(), relaxation.prices())
  target = @target()
  prove every rival: Rival {
    if @is_beaten_by(rival) and every id in rival.ids { relaxation.has(id) } {
      @candidates.worth(rival.ids) <= prices.ceiling() and every id in rival.ids {
        prices.leave_enough(@candidates.people_in(id), target - @candidates.worth_of(id))
      }
    }
  } by {
    ceiling_holds(prices, @candidates, rival.ids)
    nothing_needed_is_dropped(prices, @candidates, rival.ids, target)
  }

  relaxation.retain(
    @candidates,
    id => prices.may_reach(target, @candidates.members(id), @candidates.value(id)),
  )
  branch.ceiling = Int(min(prices.ceiling(), branch.ceiling))
  branch.progress.record(F64(prices.ceiling() - @best.value))
}

fn Search.split(edit self, branch: Branch) {
  claim every rival: Rival {
    if @is_beaten_by(rival) and ((old self).is_open_to(rival) or branch.holds(@candidates, rival)) {
      @is_open_to(rival)
    }
  }

  order = branch.relaxation.ids_by_share()
  prove every rival: Rival {
    if branch.holds(@candidates, rival) and @candidates.is_packing(rival.ids) {
      @candidates.worth(rival.ids) <= @candidates.worth(order)
    }
  } by {
    some_are_worth_at_most_all(@candidates, rival.ids, order)
  }

  // If nothing overlaps, the branch's best packing is all of it.
  (a, b) =
    contested_pair(@candidates, order) else return @consider(Packing.greedy(@candidates, order))

  if @dive_credit > 0 { @dive = Dive.new(branch.relaxation) }

  // In any packing, these two people are together or apart.
  @open_half(branch, a, b, is_together: true)
  @open_half(branch, a, b, is_together: false)
}

fn Search.open_half(edit self, branch: Branch, a: u32, b: u32, is_together: Bool) {
  claim every rival: Rival {
    if (old self).is_open_to(rival) { @is_open_to(rival) }
  }

  claim every rival: Rival {
    if @candidates.is_packing(rival.ids)
        and branch.holds(@candidates, rival)
        and puts_together(@candidates, rival, a, b) == is_together {
      @is_open_to(rival)
    }
  }

  var relaxation = branch.relaxation
  relaxation.retain(@candidates, id => fits(@candidates.members(id), a, b, is_together))
  @open.push(Branch { relaxation, ceiling: branch.ceiling }, is_more_promising)
}

fn fits(members: [u32], a: u32, b: u32, is_together: Bool) -> Bool {
  if is_together {
    members.has(a) == members.has(b)
  } else {
    not (members.has(a) and members.has(b))
  }
}

// Finds the first two candidates that overlap, and returns a person who is in both and a person who
// is in just one. So each half of a split on that pair loses one of the two.
fn contested_pair(candidates: Candidates, order: [Int]) -> (u32, u32)? {
  claim if result is none { candidates.are_apart(order) }

  var holders: List<Int?> = List.filled(candidates.person_count, none)
  for at, id in order {
    invariant every earlier in order[..at] {
      every other in candidates.people_in(earlier) {
        other < holders.size and holders[other] is not none
      }
    }

    spec before = holders
    for done, person in candidates.members(id) {
      invariant every other in candidates.people_in(id)[..done] {
        other < holders.size and before[other] is none and holders[other] is not none
      }

      if holders[person] is some(rival) {
        return (person, in_just_one(candidates.members(id), candidates.members(rival)))
      }

      holders[person] = id
    }
  }

  none
}

fn in_just_one(these: [u32], those: [u32]) -> u32 {
  in_both = Set.of(these).intersection(Set.of(those))
  (these + those).first_where(person => not in_both.has(person))
    else panic("only one arrangement of the same people is searched")
}
