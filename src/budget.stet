// Work is counted in steps and not in time, so the same call always gives the same plan. A step is
// about the work of looking at one person in one candidate.

pub const default_budget = 1_000_000_000

pub data OutOfBudget {}

OutOfBudget is Shown {
  fn text(self) -> Text { "the budget ran out" }
}

pub type Budget { pub readonly left: Size }

pub fn Budget.new(steps: Size) -> Budget { Budget { left: steps } }

// Pays for some work before it's done. It returns the amount, so that `steps_paid` can add it up.
pub fn Budget.spend(edit self, steps: Size) -> ignorable Size fails OutOfBudget {
  claim succeeds == (steps <= old @left)
  claim if succeeds { result == steps and @left == old @left - steps } else { @left == old @left }

  if steps > @left { fail OutOfBudget {} }
  @left -= steps
  steps
}

// What a function has paid since it was called. Payments from every budget count, so copying or
// refilling one can't hide any.
pub spec fn steps_paid() -> Int { Budget.spend.calls.sum(call => call.result else 0) }

// Whether a function was refused a payment of more than `left` steps.
pub spec fn needed_more_than(left: Int) -> Bool {
  any Budget.spend(_, steps) failed _ { steps > left }
}

// Lets some work spend at most one part in `parts` of what's left.
pub fn Budget.with_part<T>(edit self, parts: Size, work: fn(edit Budget) -> T) -> T {
  require parts >= 1

  @with_steps(@left / parts, work)
}

// Lets some work spend at most this many of the steps.
pub fn Budget.with_steps<T>(edit self, steps: Size, work: fn(edit Budget) -> T) -> T {
  require steps <= @left

  var part = Budget.new(steps)
  @left -= steps
  outcome = work(edit part)
  @left += part.left
  outcome
}
