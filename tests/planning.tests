import random
import swaps { Market, Plan }
import ./board { Board }
import ./model { giver_receiver_pairs, random_model }
import ./samples { market_of }
import ./shorthand { best, chain, circle, offers }

test "a circle of three works where no pair does" {
  expect Market.new(offers("ab bc ca"), 3).plan()
    == Plan { swaps: [circle("abc")], value: 3, quality: :best }
  expect Market.new(offers("ab bc ca"), each(0, 1, 2)).plan()
    == Plan { swaps: [], value: 0, quality: :best }
}

expect Market.new([], 3, ["d"]).plan(budget: 0) == Plan { swaps: [], value: 0, quality: :best }

test "the most valuable circle gives way to two that are worth more together" {
  plan = Market.new(offers("ab3 ba3 bc5 cb5 cd3 dc3"), 2).plan()
  expect Set.of(plan.swaps) == Set.of([circle("ab"), circle("cd")]) and plan.value == 12
}

test "only a donor starts a chain, and a donor may join a circle instead" {
  expect Market.new(offers("da ab"), 3).plan().swaps == []
  expect Market.new(offers("da ab bc"), 3, ["d"]).plan().swaps == [chain("dab")]
  expect Market.new(offers("da ab bd"), 3, ["d"]).plan().swaps == [circle("abd")]
}

test "a swap that's worth nothing still happens if it's in nobody's way" {
  expect Market.new(offers("ab0 ba0"), 2).plan().swaps == [circle("ab")]
}

test "a confirmed swap stays, even where breaking it would be worth more" {
  var market = Market.new(offers("ab ba bc9 cb9 cd2 dc2 ce ec"), 2)
  market.confirm(circle("ab"))
  market.confirm(circle("cd"))
  market.withdraw("d")
  expect market.plan() == Plan { swaps: [circle("ab"), circle("ce")], value: 4, quality: :best }
  expect market.plan(budget: 0) == Plan { swaps: [circle("ab")], value: 2, quality: :unfinished(4) }
}

test "a chain is rerouted around someone who withdraws" {
  var market = Market.new(offers("da ab bc ac dc9"), 4, ["d"])
  market.confirm(chain("dabc"))
  market.withdraw("b")
  expect market.plan().swaps == [chain("dac")]
}

test "a donor in another donor's chain starts their own once that chain is cut" {
  var market = Market.new(offers("da ab be ef4"), 5, ["d", "e"])
  expect market.plan() == best([chain("dabef")], 7)
  market.confirm(chain("dabef"))
  market.withdraw("b")
  expect market.confirmed() == [chain("da")]
  expect market.plan() == best([chain("da"), chain("ef")], 5)
}

test "a chain can be cut again and again, until its donor is released" {
  var market = Market.new(offers("da ab bc9 bf2 ae5"), 4, ["d"])
  expect market.plan() == best([chain("dabc")], 11)
  market.confirm(chain("dabc"))
  market.withdraw("c")
  expect market.plan() == best([chain("dabf")], 4)
  market.withdraw("b")
  expect market.plan() == best([chain("dae")], 6)
  market.withdraw("a")
  expect market.plan() == best([], 0) and market.confirmed() == [] and market.donors() == ["d"]
}

test "a circle is written the same way in every plan" {
  var market = Market.new(offers("xc bc ca ab"), 3)
  expect market.plan().swaps == [circle("abc")]
  market.withdraw("x")
  expect market.plan().swaps == [circle("abc")]
}

test "names that differ in case are two people, and a circle starts at the first in byte order" {
  market = Market.new(offers("ab bB Ba"), 3)
  expect market.plan().swaps == [circle("Bab")] and market.candidates() == [circle("Bab")]
}

test "a plan that reaches its ceiling is unfinished if some candidates weren't listed" {
  // The budget covers the circle, but not both chains.
  expect Market.new(offers("ab ba"), 2, ["a", "b"]).plan(budget: 1500)
    == Plan { swaps: [circle("ab")], value: 2, quality: :unfinished(2) }
}

test "a market values a swap by its offers, even if the swap is over its limit" {
  market = Market.new(offers("ab2 bc3 ca4"), 2)
  expect market.value_of(circle("abc")) == 9 and market.value_of(chain("abc")) == 5
  expect market.value_of(circle("ab")) is none
}

fn expect_fair(plan: Plan, board: Board) {
  pairs = plan.swaps.flat_map(giver_receiver_pairs)
  receivers = pairs.map(((_, receiver)) => receiver)
  expect pairs.all(((giver, _)) => board.now.donors.has(giver) or receivers.has(giver))

  people = plan.swaps.flat_map(swap => swap.people)
  expect Set.of(people).size == people.size and not people.any(person => board.gone.has(person))
  expect Set.of(board.now.all_swaps()).has_all(Set.of(plan.swaps))
  expect board.promises.all(promise => plan.swaps.any(swap => promise.is_met_by(swap)))
  expect plan.value == plan.swaps.sum(swap => board.now.worth(swap))
}

// Plans with more and more steps, until a plan is called best.
fn expect_true_under_any_budget(market: Market, board: Board, edit rng: random.Rng) {
  best_value = board.best_value()
  var budget = 0
  loop {
    plan = market.plan(budget)
    expect_fair(plan, board)
    :unfinished(ceiling) = plan.quality else {
      expect plan.value == best_value
      return
    }

    expect plan.value <= best_value <= ceiling
    budget = budget * 2 + rng.between(1, 200)
  }
}

test "under any budget, a plan is fair and its quality is true" (seed: u32) {
  var rng = random.new(seed)
  model = random_model(edit rng, 7, 0.45)
  market = market_of(model)
  expect_true_under_any_budget(market, Board.new(model), edit rng)
}

test "as people confirm and withdraw, each plan is the best that's left" (seed: u32) {
  var rng = random.new(seed)
  model = random_model(edit rng, 8, 0.35)
  var market = market_of(model), board = Board.new(model)
  for _ in 0..6 {
    plan = market.plan()
    expect_fair(plan, board)
    expect plan.quality is :best and plan.value == board.best_value()
    expect_true_under_any_budget(market, board, edit rng)

    swap = rng.choice(plan.swaps + market.candidates().first_items(1)) else return
    if rng.chance(0.7) {
      market.confirm(swap)
      expect board.confirm(swap)
    }

    if rng.chance(0.6) and rng.choice(swap.people) is some(person) {
      market.withdraw(person)
      expect board.withdraw(person)
    }
  }
}
