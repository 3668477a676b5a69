import random
import swaps { Market, Offer, OutOfBudget, Swap }
import ./board { Board }
import ./model { Model, random_model }
import ./samples { market_of }
import ./shorthand { chain, circle, offers }

test "circles and chains are listed up to their limits" {
  sample = offers("ab ba bc ca da")
  expect Market.new(sample, 2, ["d"]).candidates() == [circle("ab"), chain("da")]
  expect Market.new(sample, 3, ["d"], 0).candidates() == [circle("ab"), circle("abc")]
  expect Market.new(sample, 1, ["d"], 9).candidates() == [chain("da"), chain("dab"), chain("dabc")]
}

test "people who are taken or gone are left out, and a cut chain goes on within its limit" {
  var market = Market.new(offers("da ab ac ce ef ca bc cb xy yx cx xc"), 4, ["d"])
  market.confirm(circle("xy"))
  market.confirm(chain("dab"))
  expect market.candidates().is_empty()
  market.withdraw("b")
  expect market.candidates() == [chain("dac"), chain("dace")]
}

test "a list that the budget doesn't cover is refused, and not cut short" {
  expect Market.new(offers("ab ba bc ca"), 3).candidates(budget: 300) fails OutOfBudget {}
}

test "each way to continue a cut chain costs as much as the whole chain" {
  line = List.filled_by(100, n => Offer { giver: "{n}", receiver: "{n + 1}" })
  endings = List.filled_by(50, n => Offer { giver: "99", receiver: "end {n}" })
  var market = Market.new(line + endings, 101, ["0"])
  market.confirm(Swap.chain(List.filled_by(101, n => "{n}")))
  market.withdraw("100")

  // There are 50 candidates of 101 people, at 100 steps each.
  expect market.candidates(budget: 500_000) fails OutOfBudget {}
  expect market.candidates(budget: 506_000).size == 50
}

test "a very long circle is found under a limit that's as good as none" {
  ring = List.filled_by(2000, n => Offer { giver: "{n}", receiver: "{(n + 1) % 2000}" })
  expect Market.new(ring, 1 << 56).candidates(1_000_000).map(swap => swap.people.size) == [2000]
}

test "someone who could swap with everyone costs little, even if they're named last" {
  to_hub = List.filled_by(1000, n => Offer { giver: "{n}", receiver: "hub" })
  from_hub = List.filled_by(1000, n => Offer { giver: "hub", receiver: "{n}" })
  unreturned = List.filled_by(1000, n => Offer { giver: "{n}", receiver: "other" })
  expect Market.new(unreturned + to_hub + from_hub, 3).candidates(budget: 300_000).size == 1000
}

fn spellings(swap: Swap) -> List<Swap> {
  if swap.kind is :chain { return [swap] }
  List.filled_by(swap.people.size, at => Swap.circle(swap.people[at..] + swap.people[..at]))
}

fn lists_the_same(model: Model) -> Bool {
  market = market_of(model)
  listed = market.candidates().flat_map(spellings)
  expected = model.all_swaps()
  listed.size == expected.size and Set.of(listed) == Set.of(expected)
}

test "every permitted swap is listed exactly once" (seed: u32) {
  var rng = random.new(seed)
  (person_count, density) = (rng.below(8), rng.float())
  expect lists_the_same(random_model(edit rng, person_count, density))
}

test "under long limits, every permitted swap is listed exactly once" (seed: u32) {
  var rng = random.new(seed)
  model = random_model(edit rng, 13, 0.18)
  expect lists_the_same(Model {
    ..model,
    longest_circle: rng.between(6, 14),
    longest_chain: rng.between(6, 14),
  })
}

test "as people confirm and withdraw, every new swap is listed exactly once" (seed: u32) {
  var rng = random.new(seed)
  model = Model { ..random_model(edit rng, 8, 0.3), donors: ["p0", "p1"] }
  var market = market_of(model), board = Board.new(model)
  for _ in 0..6 {
    promised = Set.of(board.promises.flat_map(promise => spellings(promise.swap)))
    expected = board.open_swaps().filter(swap => not promised.has(swap))
    listed = market.candidates().flat_map(spellings)
    expect listed.size == expected.size and Set.of(listed) == Set.of(expected)

    swap = rng.choice(expected) else return
    market.confirm(swap)
    expect board.confirm(swap)

    if rng.chance(0.7) and rng.choice(swap.people.last_items(3)) is some(person) {
      market.withdraw(person)
      expect board.withdraw(person)
    }
  }
}
