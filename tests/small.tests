// README.md says that the default budget is tested to be enough for up to eight people.

import random
import swaps { Market, Offer }
import ./model { random_model }
import ./samples { crowd }

const most_people = 8

type Values = all_tied | one_higher | by_receiver

fn valued_crowd(size: Size, values: Values) -> List<Offer> {
  var all = crowd(size, "p")
  for at, edit offer in all {
    offer.value = match values {
      :all_tied => 1
      :one_higher => if at == 0 { 11 } else { 10 }
      :by_receiver => u32(100 + (offer.receiver[1..].to_int() else panic("not a number")))
    }
  }

  all
}

fn first_people(count: Size) -> List<Text> { List.filled_by(count, n => "p{n}") }

test "eight donors who all suit each other get their best plan" {
  plan = Market.new(valued_crowd(8, :by_receiver), each(2, 3, 8), first_people(8)).plan()
  expect plan.quality is :best and plan.value == 828
}

test "every small crowd gets its best plan, with ties, donors and any limit" {
  size = each(2..=most_people)
  offers = valued_crowd(size, each(Values.all))
  market = Market.new(offers, each(2..=size), first_people(each(0, 1, size)))
  expect market.plan().quality is :best
}

test "a limit far beyond a small crowd's size costs it nothing" {
  market = Market.new(valued_crowd(most_people, :one_higher), 1 << 56, first_people(most_people))
  expect market.plan().quality is :best
}

test "a small market with many offers gets its best plan" (seed: u32) {
  var rng = random.new(seed)
  (size, density) = (rng.between(most_people - 1, most_people), 0.5 + rng.float())
  model = random_model(edit rng, size, density)
  donors = first_people(rng.between(0, size))
  market = Market.new(model.offers, rng.between(1, size), donors, rng.between(1, size))
  expect market.plan().quality is :best
}

test "an odd crowd that can only pair off gets an honest answer, though it may not finish" {
  plan = Market.new(valued_crowd(15, :one_higher), 2).plan()
  expect plan.value == 141
  if plan.quality is :unfinished(ceiling) { expect ceiling >= 141 }
}
