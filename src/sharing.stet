// Shares a budget equally among a market's groups. Both the listing and the search use this.

import ./budget { Budget, OutOfBudget, needed_more_than, steps_paid }

// Some jobs, numbered from 0, each of which is for one group. A job stops when a payment is
// refused, and can go on later.
pub trait Jobs {
  count(self) -> Size
  group_of(self, job: Int) -> Size
  is_finished(self, job: Int) -> Bool
  advance(edit self, job: Int, edit budget: Budget) fails OutOfBudget
}

// Advances the jobs until each has finished, or can't pay for its next turn. Each group gets as
// many steps as any other, however many jobs it has, and what it doesn't use goes to those that
// need more.
pub fn share_equally<J: Jobs>(edit jobs: J, edit budget: Budget) {
  claim budget.left + steps_paid() == old budget.left
  claim needed_more_than(budget.left) or every job in 0..jobs.count() { jobs.is_finished(job) }

  all = List.filled_by(jobs.count(), job => job)
  var unfinished = all.group_by(job => jobs.group_of(job))
  while unfinished.size > 1 {
    (group_count, steps_each) = (unfinished.size, budget.left / unfinished.size)
    for _, own in unfinished {
      budget.with_steps(steps_each, (edit share) => take_turns(edit jobs, own, edit share))
    }

    unfinished.retain((_, own) => own.any(job => not jobs.is_finished(job)))
    if unfinished.size == group_count { break }
  }

  // What's left has just one group to go to, or is too little to be of use if it's divided.
  take_turns(edit jobs, all, edit budget)
}

// The chosen jobs take turns, so that a hard one can't use up the steps of the easy ones.
fn take_turns<J: Jobs>(edit jobs: J, chosen: [Int], edit budget: Budget) {
  claim budget.left + steps_paid() == old budget.left
  claim jobs.count() == (old jobs).count()
  claim needed_more_than(budget.left) or every job in 0..jobs.count() {
    if chosen.has(job) { jobs.is_finished(job) }
  }

  // A market may have a million groups that need one turn each, and those need no queue.
  var waiting = Deque<Int>()
  for at, job in chosen {
    invariant needed_more_than(budget.left) or are_finished_or_waiting(jobs, chosen[..at], waiting)

    if take_turn(edit jobs, job, edit budget) { waiting.push_back(job) }
  }

  while waiting.pop_front() is some(job) {
    invariant needed_more_than(budget.left) or are_finished_or_waiting(jobs, chosen, waiting)

    if take_turn(edit jobs, job, edit budget) { waiting.push_back(job) }
  }
}

// Returns whether the job should have another turn. One that can't pay drops out, but what's left
// may still be enough for a smaller one.
fn take_turn<J: Jobs>(edit jobs: J, job: Int, edit budget: Budget) -> Bool {
  if jobs.is_finished(job) { return false }

  jobs.advance(job, edit budget) catch OutOfBudget(_) { return false }
  not jobs.is_finished(job)
}

spec fn are_finished_or_waiting<J: Jobs>(jobs: J, chosen: [Int], waiting: Deque<Int>) -> Bool {
  every job in 0..jobs.count() {
    if chosen.has(job) { jobs.is_finished(job) or waiting.items().has(job) }
  }
}
