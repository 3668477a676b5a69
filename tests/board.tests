// A slow, plain model of a market that changes. It calls none of the package's functions.

import swaps { DoneSwap, Handover, Offer, Swap }
import ./model { Model, Promise, giver_receiver_pairs, without_value }

// `now` has only the offers that stand. Each change returns whether it was accepted.
pub data Board {
  now: Model,
  known: List<Text>,
  gone: List<Text> = [],
  promises: List<Promise> = [],
  done: List<DoneSwap> = [],
}

pub fn Board.new(now: Model) -> Board { Board { now, known: names_in(now.offers) + now.donors } }

fn names_in(offers: [Offer]) -> List<Text> {
  offers.map(offer => offer.giver) + offers.map(offer => offer.receiver)
}

pub fn Board.open_swaps(self) -> List<Swap> { @now.open_swaps(@promises, @gone) }

pub fn Board.best_value(self) -> Int {
  @now.best_value(@promises, @gone) else panic("adding nothing is a plan")
}

pub fn Board.add_offers(edit self, offers: [Offer]) -> Bool {
  if names_in(offers).any(person => @gone.has(person)) { return false }
  for a in offers {
    if a.giver == a.receiver { return false }
    if offers.any(b => without_value(a) == without_value(b) and a.value != b.value) { return false }
  }

  for offer in offers {
    @now.offers.retain(other => without_value(other) != without_value(offer))
    @now.offers.push(offer)
  }

  @known += names_in(offers)
  true
}

pub fn Board.add_donor(edit self, person: Text) -> Bool {
  if @gone.has(person) { return false }

  @now.donors.push_unique(person)
  @known.push(person)
  true
}

pub fn Board.take_back(edit self, named: [Handover]) -> Bool {
  standing = @now.offers.map(without_value)
  used = @promises.flat_map(promise => giver_receiver_pairs(promise.swap))
  if named.any(offer => not standing.has(offer) or used.has((offer.giver, offer.receiver))) {
    return false
  }

  @now.offers.retain(offer => not named.has(without_value(offer)))
  true
}

pub fn Board.set_limits(edit self, longest_circle: Size?, longest_chain: Size?) -> Bool {
  var next = copy @now
  if longest_circle is some(limit) { next.longest_circle = limit }
  if longest_chain is some(limit) { next.longest_chain = limit }

  permitted = next.all_swaps()
  if not @promises.all(promise => permitted.has(promise.swap)) { return false }

  @now = next
  true
}

pub fn Board.confirm(edit self, swap: Swap) -> Bool {
  if not @open_swaps().has(swap) { return false }

  @promises.retain(promise => not promise.is_met_by(swap))
  @promises.push(Promise { swap, is_cut: false })
  true
}

pub fn Board.mark_done(edit self, swap: Swap) -> Bool {
  if not @promises.any(promise => promise.swap == swap) { return false }

  @done.push(DoneSwap { swap, value: @now.worth(swap) })
  @promises.retain(promise => promise.swap != swap)
  for person in swap.people { @clear(person) }
  true
}

pub fn Board.withdraw(edit self, person: Text) -> Bool {
  if not @known.has(person) { return false }

  @gone.push_unique(person)
  @promises = @promises.filter_map(promise => after_withdrawal(promise, person))
  @clear(person)
  true
}

fn after_withdrawal(promise: Promise, person: Str) -> Promise? {
  at = promise.swap.people.find(person) else return promise
  if promise.swap.kind is :circle or at < 2 { return none }
  Promise { swap: Swap { kind: :chain, people: promise.swap.people[..at] }, is_cut: true }
}

fn Board.clear(edit self, person: Text) {
  @now.offers.retain(offer => offer.giver != person and offer.receiver != person)
  @now.donors.retain(donor => donor != person)
}
