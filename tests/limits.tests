// Markets whose length limits change.

import swaps { Limits, Market }

fn limits(longest_circle: Size, longest_chain: Size) -> Limits {
  Limits { longest_circle, longest_chain }
}

test "a new market's limits are the ones it was given, and a chain's defaults to a circle's" {
  expect Market.new([], 3, longest_chain: 0).limits() == limits(3, 0)
  expect Market.new([], 3).limits() == limits(3, 3)
}
