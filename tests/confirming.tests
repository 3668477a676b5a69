import swaps { Market, UnknownPerson }
import ./shorthand { chain, circle, offers }

// Only d is a donor.
fn sample() -> Market {
  Market.new(offers("ab ba bc cb ca da be ce xy yx"), 3, ["d"], 5)
}

test "a swap can be confirmed twice, but an overlapping one is refused" {
  var market = sample()
  market.confirm(circle("ab"))
  market.confirm(circle("ab"))
  expect market.confirm(circle("cb")) fails :takes_part_twice("b")
  expect market.confirm(circle("abc")) fails :takes_part_twice("a")
  expect market.confirm(circle("ce")) fails :not_offered("e", "c")
  expect market.confirmed() == [circle("ab")]
  expect market.confirmed_for("b") == circle("ab") and market.confirmed_for("c") is none
}

test "a confirmed circle stays as it was written, and another spelling is an overlap" {
  var market = sample()
  market.confirm(circle("bca"))
  expect market.confirm(circle("abc")) fails :takes_part_twice("a")
  expect market.confirmed() == [circle("bca")] and market.plan().swaps.has(circle("bca"))
}

test "a confirmed chain can't be lengthened or shortened" {
  var market = sample()
  market.confirm(chain("dab"))
  expect market.confirm(chain(each("da", "dabc"))) fails :takes_part_twice("d")
}

test "a withdrawal releases that person's circle, and no other" {
  var market = sample()
  market.confirm(circle("abc"))
  market.confirm(circle("xy"))
  market.withdraw("c")
  expect market.confirmed() == [circle("xy")]
  expect market.confirm(circle("bc")) fails :withdrawn("c")
  market.confirm(circle("ab"))
}

test "a chain keeps the handovers before the person who withdraws" {
  (person, left) = each(("d", ""), ("a", ""), ("b", "da"), ("c", "dab"), ("e", "dabc"))
  var market = sample()
  market.confirm(chain("dabce"))
  market.withdraw(person)
  expect market.confirmed() == if left == "" { [] } else { [chain(left)] }
}

test "a chain that was cut can be continued, until it's confirmed again" {
  var market = sample()
  market.confirm(chain("dabc"))
  market.withdraw("c")
  expect market.confirm(circle("ab")) fails :takes_part_twice("a")

  (chosen, other) = each(("dab", "dabe"), ("dabe", "dab"))
  market.confirm(chain(chosen))
  expect market.confirm(chain(other)) fails :takes_part_twice("d")
  expect market.confirmed() == [chain(chosen)]
}

test "withdrawing twice is harmless, and a stranger can't withdraw" {
  var market = sample()
  market.withdraw("a")
  market.withdraw("a")
  expect market.withdraw("A") fails UnknownPerson { name: "A" }
}

test "a donor in no offer can withdraw, and so can someone who only gives or only receives" {
  var market = Market.new(offers("ab"), 3, ["d"])
  expect market.withdraw(each("a", "b", "d")) succeeds
}
