// A slow, plain model of a market, written from the spec. It calls none of the package's functions.

import random
import swaps { Handover, Offer, Swap }

pub data Model {
  people: List<Text>,
  offers: List<Offer>,
  donors: List<Text>,
  longest_circle: Size,
  longest_chain: Size,
}

// The values may be all equal, mostly tied, spread out, or huge and nearly equal.
pub fn random_model(edit rng: random.Rng, person_count: Size, density: F64) -> Model {
  people = List.filled_by(person_count, n => "p{n}")
  top = Int(u32.max_value())
  (low, high) = [(1, 1), (0, 2), (1, 100), (0, top), (top - 3, top)][rng.below(5)]
  var offers = List<Offer>()
  for giver in people {
    for receiver in people {
      if giver != receiver and rng.chance(density) {
        offers.push(Offer { giver, receiver, value: u32(rng.between(low, high)) })
      }
    }
  }

  rng.shuffle(edit offers)
  donors = people.filter(_ => rng.chance(0.2))
  Model { people, offers, donors, longest_circle: rng.below(6), longest_chain: rng.below(6) }
}

fn Model.offered(self, giver: Str, receiver: Str) -> u32? {
  @offers.first_where(offer => offer.giver == giver and offer.receiver == receiver)?.value
}

// Every permitted swap, with each circle once for each of its people.
pub fn Model.all_swaps(self) -> List<Swap> {
  var found = List<Swap>(), paths: List<List<Text>> = @people.map(person => [person])
  for length in 2..=max(@longest_circle, @longest_chain) {
    paths = paths.flat_map(path => {
      @people
        .filter(next => not path.has(next) and @offered(path[length - 2], next) is not none)
        .map(next => path + [next])
    })

    for people in paths {
      if length <= @longest_circle and @offered(people[length - 1], people[0]) is not none {
        found.push(Swap { kind: :circle, people })
      }

      if length <= @longest_chain and @donors.has(people[0]) {
        found.push(Swap { kind: :chain, people })
      }
    }
  }

  found
}

pub fn without_value(offer: Offer) -> Handover {
  Handover { giver: offer.giver, receiver: offer.receiver }
}

pub fn giver_receiver_pairs(swap: Swap) -> List<(Text, Text)> {
  path = if swap.kind is :circle { swap.people + swap.people[..1] } else { swap.people }
  List.filled_by(path.size - 1, at => (path[at], path[at + 1]))
}

pub fn Model.worth(self, swap: Swap) -> Int {
  giver_receiver_pairs(swap)
    .sum(((giver, receiver)) => Int(@offered(giver, receiver) else panic("not offered")))
}

// What was confirmed. A chain that a withdrawal has cut may go on.
pub data Promise { swap: Swap, is_cut: Bool }

pub fn Promise.is_met_by(self, swap: Swap) -> Bool {
  swap.kind == @swap.kind
    and @swap.people
      == if @is_cut { swap.people.first_items(@swap.people.size) } else { swap.people }
}

// Every swap that has nobody who has gone, and breaks no promise.
pub fn Model.open_swaps(self, promises: [Promise], gone: [Text]) -> List<Swap> {
  @all_swaps().filter(swap => {
    touched = promises.filter(promise => promise.swap.people.any(person => swap.people.has(person)))
    touched.all(promise => promise.is_met_by(swap))
      and not swap.people.any(person => gone.has(person))
  })
}

fn Model.subset_of(self, people: [Text]) -> Int {
  people.sum(person => 1 << (@people.find(person) else panic("a stranger")))
}

// Works out the best way to use exactly each subset of the people, and picks among the subsets that
// have everyone who was promised something and nobody who has gone.
pub fn Model.best_value(self, promises: [Promise], gone: [Text]) -> Int? {
  var best: List<Int?> = List.filled(1 << @people.size, none)
  best[0] = 0
  for swap in @all_swaps() {
    needed = @subset_of(swap.people)
    touched = promises.filter(promise => (@subset_of(promise.swap.people) & needed) != 0)
    if not touched.all(promise => promise.is_met_by(swap)) { continue }

    worth = @worth(swap)
    for subset in 0..best.size {
      if (subset & needed) == needed and best[subset - needed] is some(rest) {
        best[subset] = max(best[subset] else 0, rest + worth)
      }
    }
  }

  promised = promises.sum(promise => @subset_of(promise.swap.people))
  decided = promised | @subset_of(gone)
  List
    .filled_by(best.size, subset => subset)
    .filter_map(subset => if (subset & decided) == promised { best[subset] } else { none })
    .max()
}
