// Work is counted in steps and not in time, so the same call always gives the same plan. A step is
// about the work of looking at one person in one candidate.

pub const default_budget = 1_000_000_000

pub data OutOfBudget {}

OutOfBudget is Shown {
  fn text(self) -> Text { "the budget ran out" }
}

pub type Budget { pub readonly left: Size }

pub fn Budget.new(steps: Size) -> Budget { Budget { left: steps } }

// Pays for some work before it's done.
pub fn Budget.spend(edit self, steps: Size) fails OutOfBudget {
  if steps > @left { fail OutOfBudget {} }
  @left -= steps
}

// Lets some work spend at most one part in `parts` of what's left.
pub fn Budget.with_part<T>(edit self, parts: Size, work: fn(edit Budget) -> T) -> T {
  require parts >= 1

  var part = Budget.new(@left / parts)
  @left -= part.left
  outcome = work(edit part)
  @left += part.left
  outcome
}
