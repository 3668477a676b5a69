fn offer(giver: Str, receiver: Str, value: u32 = 1) -> Offer { Offer { giver, receiver, value } }

fn sample(longest_circle: Size = 4, longest_chain: Size = 4) -> Terms {
  offers = [
    offer("a", "b", 2),
    offer("b", "c", 3),
    offer("c", "a", 4),
    offer("b", "a"),
    offer("d", "a", 7),
  ]
  Terms.new(offers, ["d"], longest_circle, longest_chain)
}

test "an offer may be repeated, but not with another value or to its own giver" {
  expect Terms.new([offer("a", "b"), offer("a", "b")], [], 3, 3).offers.values.size == 1
  expect Terms.new([offer("a", "b"), offer("a", "b", 2)], [], 3, 3) fails :conflicting_value(_)
  expect Terms.new([offer("a", "a")], [], 3, 3) fails :to_self(_)
}

test "each kind of swap has its own limit, which counts people" {
  circle = Swap.circle(["a", "b", "c"])
  chain = Swap.chain(["d", "a", "b"])
  expect sample(3, 2).refusal(circle) is none and sample(3, 2).refusal(chain) == :too_long(2)
  expect sample(2, 3).refusal(chain) is none and sample(2, 3).refusal(circle) == :too_long(2)
}

test "a refusal says what's wrong" {
  var terms = sample()
  expect terms.refusal(Swap.circle([])) == :too_short
  expect terms.refusal(Swap.chain(["d"])) == :too_short
  expect terms.refusal(Swap.chain(["a", "b"])) == :not_a_donor("a")
  expect terms.refusal(Swap.circle(["a", "b", "a", "b"])) == :takes_part_twice("a")
  expect terms.refusal(Swap.circle(["b", "c"])) == :not_offered("c", "b")
  terms.withdrawn.add("b")
  expect terms.refusal(Swap.circle(["a", "b"])) == :withdrawn("b")
}

test "a swap is worth the sum of its offers" {
  expect sample().value_of(Swap.circle(["a", "b", "c"])) == 9
  expect sample().value_of(Swap.chain(["d", "a", "b", "c"])) == 12
  expect sample().value_of(Swap.circle(["b", "c"])) is none
}
