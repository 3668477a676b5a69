// Markets whose length limits change.

import random
import swaps { ConfirmedTooLong, DoneSwap, Limits, Market, Swap }
import ./model { random_model }
import ./samples { market_of }
import ./shorthand { best, chain, circle, offers }

fn limits(longest_circle: Size, longest_chain: Size) -> Limits {
  Limits { longest_circle, longest_chain }
}

test "a new market's limits are the ones it was given, and a chain's defaults to a circle's" {
  expect Market.new([], 3, longest_chain: 0).limits() == limits(3, 0)
  expect Market.new([], 3).limits() == limits(3, 3)
}

test "a higher limit allows a longer circle, and setting it again is harmless" {
  var market = Market.new(offers("ab1 ba1 bc2 cd2 da2"), 3)
  expect market.plan() == best([circle("ab")], 2)
  for _ in 0..2 { market.set_limits(longest_circle: 4) }
  expect market.plan() == best([circle("abcd")], 7) and market.limits() == limits(4, 3)
}

test "a swap from an earlier plan may be too long to confirm" {
  var market = Market.new(offers("ab1 ba1 bc2 cd2 da2"), 4)
  expect market.plan() == best([circle("abcd")], 7)
  market.set_limits(longest_circle: 3)
  expect market.confirm(circle("abcd")) fails :too_long(3)
  expect market.candidates() == [circle("ab")] and market.plan() == best([circle("ab")], 2)
}

test "a limit that isn't given stays, even one that was taken from the circle's" {
  var market = Market.new(offers("da1 ab2 bc3"), 2, ["d"])
  market.set_limits(longest_circle: 4)
  expect market.limits() == limits(4, 2) and market.plan() == best([chain("da")], 1)
  market.set_limits(longest_chain: 4)
  expect market.plan() == best([chain("dabc")], 6)
  market.set_limits()
  expect market.limits() == limits(4, 4)
}

test "a limit below 2 turns a kind of swap off, and loses no offer or donor" {
  var market = Market.new(offers("ab3 ba1"), 3, ["a"])
  market.set_limits(longest_circle: 0)
  expect market.plan() == best([chain("ab")], 3)
  market.set_limits(longest_chain: 1)
  expect market.candidates() == [] and market.plan() == best([], 0)
  expect market.offers() == offers("ab3 ba1") and market.donors() == ["a"]
  market.set_limits(longest_circle: 2, longest_chain: 2)
  expect market.plan() == best([circle("ab")], 4)
}

test "a higher limit lets a cut chain go further" {
  var market = Market.new(offers("da2 ab2 ac1 ce5"), 3, ["d"])
  market.confirm(chain("dab"))
  market.withdraw("b")
  expect market.plan() == best([chain("dac")], 3)
  market.set_limits(longest_chain: 4)
  expect market.plan() == best([chain("dace")], 8)
  expect market.confirm(chain("dace")) succeeds
}

test "a higher limit doesn't lengthen a chain that wasn't cut" {
  var market = Market.new(offers("da2 ab5"), 3, ["d"], 2)
  market.confirm(chain("da"))
  market.set_limits(longest_chain: 3)
  expect market.candidates() == [] and market.plan() == best([chain("da")], 2)
  expect market.confirm(chain("dab")) fails :takes_part_twice("d")
}

test "a done swap keeps its record under a lower limit" {
  var market = Market.new(offers("ab1 bc2 ca3"), 3)
  market.confirm(circle("abc"))
  market.mark_done(circle("abc"))
  market.set_limits(longest_circle: 2, longest_chain: 2)
  expect market.done() == [DoneSwap { swap: circle("abc"), value: 6 }]
  market.add_offers(offers("ab1 bc2 ca3"))
  expect market.plan() == best([], 0)
  market.set_limits(longest_circle: 3)
  expect market.plan() == best([circle("abc")], 6)
}

fn expect_held_by(swap: Swap, limit: Size, edit market: Market, wanted: Limits) {
  before = market.limits()
  market.set_limits(wanted.longest_circle, wanted.longest_chain) catch refusal {
    expect refusal == ConfirmedTooLong { swap, limit } and market.limits() == before
    return
  }

  panic("the limits were set")
}

test "no limit drops below a confirmed swap of its kind, and then neither changes" {
  var market = Market.new(offers("xy yx ab bc ca de ef fg"), 5, ["d"])
  confirmed = [circle("xy"), circle("abc"), chain("defg")]
  for swap in confirmed { market.confirm(swap) }
  expect_held_by(circle("abc"), 2, edit market, limits(2, 9))
  expect_held_by(chain("defg"), 3, edit market, limits(9, 3))
  expect_held_by(chain("defg"), 0, edit market, limits(3, 0))

  market.set_limits(longest_circle: 3, longest_chain: 4)
  expect market.confirmed() == confirmed and market.plan() == best(confirmed, 8)
}

test "a limit can drop once every longer swap is done or released" {
  var market = Market.new(offers("ab bc ca xy yz zx"), 3)
  for swap in [circle("abc"), circle("abc"), circle("xyz")] { market.confirm(swap) }
  market.mark_done(circle("abc"))
  expect_held_by(circle("xyz"), 2, edit market, limits(2, 2))
  market.withdraw("y")
  expect market.set_limits(longest_circle: 0) succeeds
}

test "a cut chain counts as it stands, and can go on again when the limit comes back up" {
  var market = Market.new(offers("da ab bc ae"), 4, ["d"])
  market.confirm(chain("dabc"))
  market.withdraw("b")
  expect_held_by(chain("da"), 1, edit market, limits(4, 1))
  market.set_limits(longest_chain: 2)
  expect market.candidates() == [] and market.plan() == best([chain("da")], 1)
  expect market.confirm(chain("dae")) fails :too_long(2)

  market.set_limits(longest_chain: 3)
  market.confirm(chain("dae"))
  expect_held_by(chain("dae"), 2, edit market, limits(4, 2))
  market.mark_done(chain("dae"))
  expect market.set_limits(longest_chain: 0) succeeds
}

test "under any budget, a changed limit plans as if the market had started with it" (seed: u32) {
  var rng = random.new(seed)
  model = random_model(edit rng, 8, 0.35)
  made = market_of(model)
  var changed = Market.new(model.offers, rng.below(9), model.donors, rng.below(9))
  changed.set_limits(model.longest_circle, model.longest_chain)
  expect changed.candidates() == made.candidates()
  for budget in [0, rng.below(2000), rng.below(50_000), 1_000_000_000] {
    expect changed.plan(budget) == made.plan(budget)
  }
}
