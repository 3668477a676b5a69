import swaps { DoneSwap, Market, NotConfirmed, Swap }
import ./shorthand { best, chain, circle, handovers, offers, people }

fn done(swap: Swap, value: Int) -> DoneSwap { DoneSwap { swap, value } }

test "a done swap outlasts a withdrawal, and its people come back only by new offers" {
  var market = Market.new(offers("ab3 ba4 bc1 cb1"), 3)
  expect market.mark_done(circle("ab")) fails NotConfirmed { .. }
  market.confirm(circle("ab"))
  market.add_offers(offers("ab5"))
  expect market.confirmed() == [circle("ab")] and market.plan() == best([circle("ab")], 9)

  market.mark_done(circle("ab"))
  expect market.mark_done(circle("ab")) fails NotConfirmed { .. }
  market.withdraw("a")
  expect market.confirmed() == [] and market.offers() == [] and market.plan() == best([], 0)

  market.add_offers(offers("bc2"))
  expect market.plan() == best([], 0)
  market.add_offers(offers("cb6"))
  expect market.plan() == best([circle("bc")], 8)
  market.confirm(circle("bc"))
  market.mark_done(circle("bc"))
  expect market.done() == [done(circle("ab"), 9), done(circle("bc"), 8)]
}

test "the same swap can be done again once it's offered again" {
  var market = Market.new(offers("ab1 ba1"), 3)
  market.confirm(circle("ab"))
  market.mark_done(circle("ab"))
  expect market.confirm(circle("ab")) fails :not_offered("a", "b")

  market.add_offers(offers("ab2 ba3"))
  market.confirm(circle("ab"))
  market.mark_done(circle("ab"))
  expect market.done() == [done(circle("ab"), 2), done(circle("ab"), 5)]
}

test "a repeated marking is refused unless the next swap is confirmed and written the same way" {
  var market = Market.new(offers("ab1 ba1"), 3)
  market.confirm(circle("ab"))
  market.mark_done(circle("ab"))
  market.add_offers(offers("ab2 ba3"))
  expect market.mark_done(circle("ab")) fails NotConfirmed { .. }

  market.confirm(circle("ba"))
  expect market.mark_done(circle("ab")) fails NotConfirmed { .. }
  market.mark_done(circle("ba"))
  expect market.done() == [done(circle("ab"), 2), done(circle("ba"), 5)]
}

test "the largest values add up exactly, and a done swap records the latest ones" {
  var market = Market.new(offers("ab4294967295 bc4294967295 ca4294967295"), 3)
  expect market.plan() == best([circle("abc")], 12_884_901_885)
  market.confirm(circle("abc"))
  market.add_offers(offers("ca0"))
  expect market.plan() == best([circle("abc")], 8_589_934_590)
  market.mark_done(circle("abc"))
  expect market.done() == [done(circle("abc"), 8_589_934_590)]
}

test "a new offer continues only a cut chain, which can be done as it stands" {
  var market = Market.new(offers("da2 ab2 df1"), 3, ["d"], 4)
  market.confirm(chain("dab"))
  market.add_offers(offers("bc5"))
  expect market.plan() == best([chain("dab")], 4)
  market.withdraw("b")
  market.add_offers(offers("ac3"))
  expect market.plan() == best([chain("dac")], 5)

  expect market.mark_done(chain(each("dac", "dab"))) fails NotConfirmed { .. }
  market.mark_done(chain("da"))
  expect market.done() == [done(chain("da"), 2)]
  expect market.offers() == [] and market.donors() == []

  market.add_offers(offers("df1"))
  expect market.plan() == best([], 0)
  market.add_donor("d")
  expect market.plan() == best([chain("df")], 1)
}

test "a swap is marked only as it's confirmed" {
  var market = Market.new(offers("ab ba"), 3, ["a"])
  market.confirm(circle("ab"))
  other = each(circle("ba"), chain("ab"), circle("a"), circle(""), circle("xy"))
  expect market.mark_done(other) fails NotConfirmed { .. }
  expect market.confirmed() == [circle("ab")] and market.done() == []
}

test "marking ends every offer and donor among the swap's people, and no others" {
  var market = Market.new(offers("xa xa ab ba bx xy yx yb"), 3, people("bx"))
  for swap in [circle("ab"), circle("xy")] { market.confirm(swap) }
  market.mark_done(circle("ab"))
  expect market.offers() == offers("xy yx") and market.donors() == ["x"]
  expect market.confirmed() == [circle("xy")]
}

fn with_confirmed_circle() -> Market {
  var market = Market.new(offers("ab2 bc2 ca2 cb1"), 3)
  market.confirm(circle("abc"))
  market
}

test "a swap that's marked before a withdrawal stays done" {
  var market = with_confirmed_circle()
  market.mark_done(circle("abc"))
  market.withdraw("a")
  expect market.done() == [done(circle("abc"), 6)] and market.plan() == best([], 0)
}

test "after a withdrawal it's too late to mark, but the others' offers can be taken back" {
  var market = with_confirmed_circle()
  market.withdraw("a")
  expect market.mark_done(circle("abc")) fails NotConfirmed { .. }
  expect market.done() == [] and market.plan() == best([circle("bc")], 3)

  market.take_back(handovers("bc cb"))
  expect market.plan() == best([], 0)
}

test "if it's too late to mark a whole chain, the part before the withdrawal can be marked" {
  var market = Market.new(offers("da ab bc ce ec ac"), 5, ["d"])
  market.confirm(chain("dabce"))
  market.withdraw("b")
  expect market.mark_done(chain("dabce")) fails NotConfirmed { .. }

  market.mark_done(chain("da"))
  market.take_back(handovers("ce ec"))
  expect market.offers() == [] and market.plan() == best([], 0)
}
