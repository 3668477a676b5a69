// Work is counted in steps and not in time, so the same call always gives the same plan. A step is
// about the work of looking at one person in one candidate.

pub const default_budget = 1_000_000_000

pub data OutOfBudget {}

OutOfBudget is Shown {
  fn text(self) -> Text { "the budget ran out" }
}

pub type Budget { pub readonly left: Size }

pub fn Budget.new(steps: Size) -> Budget { Budget { left: steps } }

// Pays for some work before it's done. It returns the amount, so that `steps_paid` can add it up.
pub fn Budget.spend(edit self, steps: Size) -> ignorable Size fails OutOfBudget {
  claim succeeds == (steps <= old @left)
  claim if succeeds { result == steps and @left == old @left - steps } else { @left == old @left }

  if steps > @left { fail OutOfBudget {} }
  @left -= steps
  steps
}

// What a function has paid since it was called. Payments from every budget count, so copying or
// refilling one can't hide any.
pub spec fn steps_paid() -> Int { Budget.spend.calls.sum(call => call.result else 0) }

// Whether a function was refused a payment of more than `left` steps.
pub spec fn needed_more_than(left: Int) -> Bool {
  any Budget.spend(_, steps) failed _ { steps > left }
}

// Lets some work spend at most one part in `parts` of what's left.
pub fn Budget.with_part<T>(edit self, parts: Size, work: fn(edit Budget) -> T) -> T {
  require parts >= 1

  @with_steps(@left / parts, work)
}

// Gives each job an equal share, and then shares out what's left among those that haven't finished,
// until a round finishes none. `work` carries on with a job, and returns whether it has finished.
// What's left may be too little to divide, or have just one taker, so the caller hands that out.
pub fn Budget.share_equally(edit self, job_count: Size, work: fn(Int, edit Budget) -> Bool) {
  var waiting = List.filled_by(job_count, job => job)
  while waiting.size > 1 {
    share = @left / waiting.size
    var unfinished = List<Int>()
    for job in waiting {
      if not @with_steps(share, (edit part) => work(job, edit part)) { unfinished.push(job) }
    }

    if unfinished.size == waiting.size { return }
    waiting = unfinished
  }
}

fn Budget.with_steps<T>(edit self, steps: Size, work: fn(edit Budget) -> T) -> T {
  require steps <= @left

  var part = Budget.new(steps)
  @left -= steps
  outcome = work(edit part)
  @left += part.left
  outcome
}
