// Estimates the best plan for a market in which a swap could happen in part. That's a linear
// program, and its answer is usually close to a real plan's.
//
// The method is coordinate ascent on an augmented Lagrangian. A candidate's share grows while it's
// worth more than its people cost, and a person's price rises while their shares add up to more
// than one. The results only guide the search, so a rounding error can't make its answer wrong.

import ./candidates { Candidates }

// How many times each call to `improve` goes over the candidates that have a share.
const sweeps = 8

// About how many times a round of the search goes over all of the candidates.
const passes = 8

// How far a price moves when its person is overbooked by one, as a part of a typical price.
const stiffness = 0.3

// How much of each sweep's price movement becomes permanent. At 1 the prices may never settle.
const damping = 0.25

// How much of a candidate is used, from 0 to about 1.
pub data Share { id: Int, amount: F64 }

// `price` is `settled_price` plus a penalty for the amount by which the person's shares and their
// `idle` part exceed one.
data Person { price: F64, settled_price: F64, idle: F64 }

pub type Relaxation { pub readonly shares: List<Share>, people: List<Person>, penalty: F64 }

pub fn Relaxation.new(candidates: Candidates, typical_price: F64) -> Relaxation {
  claim every id in 0..candidates.count() { result.has(id) }

  Relaxation {
    shares: List.filled_by(candidates.count(), id => Share { id, amount: 0.0 }),
    people: List.filled(candidates.person_count, Person {
      price: typical_price,
      settled_price: typical_price,
      idle: 1.0,
    }),
    penalty: typical_price * stiffness,
  }
}

pub spec fn Relaxation.has(self, id: Int) -> Bool {
  any share in @shares { share.id == id }
}

pub fn Relaxation.ids(self) -> List<Int> { @shares.map(share => share.id) }

pub fn Relaxation.prices(self) -> List<F64> { @people.map(person => person.price) }

// Candidates with equal shares stay in their order.
pub fn Relaxation.ids_by_share(self) -> List<Int> {
  claim every share in @shares { result.has(share.id) }

  var used = @shares.filter(share => share.amount > 0.0)
  used.sort_by(share => -share.amount)
  var ids = used.map(share => share.id)
  for share in @shares {
    if not share.amount > 0.0 { ids.push(share.id) }
  }

  ids
}

// Drops the other candidates. The rest keep their shares, which are a good place to start again
// from.
pub fn Relaxation.retain(edit self, candidates: Candidates, should_keep: fn(Int) -> Bool) {
  @retain_marked(candidates, @shares.map(share => should_keep(share.id)))
}

// This takes the answers and not the closure, since a claim can't call one that might panic.
fn Relaxation.retain_marked(edit self, candidates: Candidates, is_kept: [Bool]) {
  require is_kept.size == @shares.size
  claim every at, share in old @shares {
    if is_kept[at] { @has(share.id) }
  }

  var kept = List<Share>()
  for at, share in @shares {
    if is_kept[at] {
      kept.push(share)
    } else {
      for person in candidates.members(share.id) { @people[person].idle += share.amount }
    }
  }

  @shares = kept
}

// What it costs to improve the estimate once and then make use of it, which takes several more
// passes over the candidates.
pub fn Relaxation.steps_per_round(self, candidates: Candidates) -> Size {
  // The 8 is written out, so that a change to the constants can't make rounds cheap unnoticed.
  claim result >= 8 * (@people.size + @shares.sum(share => candidates.people_in(share.id).size))

  (passes + sweeps) * @people.size + @shares.sum(
    share => candidates.members(share.id).size
      * if share.amount > 0.0 { passes + sweeps } else { passes }
  )
}

pub fn Relaxation.improve(edit self, candidates: Candidates) {
  claim @shares.size == old @shares.size
  claim every at, share in old @shares { @shares[at].id == share.id }

  // Most candidates have no share, and stay that way, so only the first sweep looks at them.
  var active = List<Int>()
  for at in 0..@shares.size {
    @adjust_share(at, candidates)
    if @shares[at].amount > 0.0 { active.push(at) }
  }

  for _ in 0..sweeps {
    @settle_prices()
    for at in active { @adjust_share(at, candidates) }
  }
}

inline fn Relaxation.adjust_share(edit self, at: Int, candidates: Candidates) {
  edit share = @shares[at]
  members = candidates.members(share.id)
  var gain = F64(candidates.value(share.id))
  for person in members { gain -= @people[person].price }
  if gain <= 0.0 and share.amount == 0.0 { return }

  change = max(gain / (@penalty * F64(members.size)), -share.amount)
  share.amount += change
  for person in members { @people[person].price += @penalty * change }
}

fn Relaxation.settle_prices(edit self) {
  for edit person in @people {
    // Being idle is like a candidate of one person that's worth nothing.
    change = max(-person.price / @penalty, -person.idle)
    person.idle += change
    person.price += @penalty * change

    movement = damping * (person.price - person.settled_price)
    person.settled_price += movement
    person.price += movement
  }
}
