// Shares a budget equally among a market's groups. Both the listing and the search use this.

import ./budget { Budget, OutOfBudget, needed_more_than }

// Work for one group that can stop when a payment is refused, and go on later.
pub trait Job {
  group(self) -> Size
  is_finished(self) -> Bool
}

// Advances the jobs until each has finished, or can't pay for its next turn. Each group gets as
// many steps as any other, however many jobs it has, and what it doesn't use goes to those that
// need more.
pub fn share_equally<J: Job>(
  edit jobs: [J],
  edit budget: Budget,
  advance: fn(edit J, edit Budget) fails OutOfBudget,
) {
  all = List.filled_by(jobs.size, at => at)
  var unfinished = all.group_by(at => jobs[at].group())
  while unfinished.size > 1 {
    (group_count, steps_each) = (unfinished.size, budget.left / unfinished.size)
    for _, own in unfinished {
      budget.with_steps(steps_each, (edit share) => take_turns(edit jobs, own, edit share, advance))
    }

    unfinished.retain((_, own) => own.any(at => not jobs[at].is_finished()))
    if unfinished.size == group_count { break }
  }

  // What's left has just one group to go to, or is too little to be of use if it's divided.
  take_turns(edit jobs, all, edit budget, advance)
}

// The jobs at these positions take turns, so that a hard one can't use up the easy ones' steps.
fn take_turns<J: Job>(
  edit jobs: [J],
  positions: [Int],
  edit budget: Budget,
  advance: fn(edit J, edit Budget) fails OutOfBudget,
) {
  var waiting = Deque<Int>()
  for at in positions { waiting.push_back(at) }
  while waiting.pop_front() is some(at) {
    invariant needed_more_than(budget.left) or every other, job in jobs {
      if positions.has(other) { job.is_finished() or waiting.items().has(other) }
    }

    if jobs[at].is_finished() { continue }

    // What's left may still be enough for a smaller job.
    advance(edit jobs[at], edit budget) catch OutOfBudget(_) { continue }
    waiting.push_back(at)
  }
}
