// Lists the circles and chains in a pool.

import graph { Graph }
import ./budget { Budget, OutOfBudget, needed_more_than, steps_paid }
import ./candidates { Candidates }
import ./pool { Pool, Start }
import ./sharing { Jobs, share_equally }

// Keeping a candidate costs this for each of its people. It pays for preparing the candidate for
// the search, and makes the budget a limit on memory too.
pub const steps_per_member = 100

// A group is crowded if it had too many candidates to list with its share of the steps. What it
// lacks is its longer ones.
pub data Listing { candidates: Candidates, crowded: Set<Size> }

pub fn Listing.is_complete(self) -> Bool { @crowded.is_empty() }

// A person on the path that's being traced: which of their links is next, and what the path up to
// them is worth.
data Visit { next_link: Size, value: Int }

// A start whose candidates have been listed up to, but not including, those of `shortest` people.
data Pass { start: Start, shortest: Int }

// How far a pass has got. It can stop at any payment, and go on later without paying twice.
type Trace {
  path: List<u32>,
  visits: List<Visit>,
  // The path's value, if it's a candidate that hasn't been kept yet.
  unkept: Int? = none,
  // Whether the start may have candidates that are too long for this pass.
  may_go_on: Bool = false,
  // The people whom the backward search has reached, and how many of them it has gone on from.
  near: List<u32>,
  expanded: Size = 0,
}

fn Trace.new(person: u32) -> Trace {
  Trace { path: [person], visits: [Visit { next_link: 0, value: 0 }], near: [person] }
}

// What's left to list from some starts. `trace` is of the first pass, if that has begun.
type Agenda { passes: Deque<Pass> = Deque(), trace: Trace? = none }

spec fn Agenda.has(self, start: Start) -> Bool {
  any pass in @passes.items() { pass.start == start }
}

fn Agenda.add(edit self, start: Start) {
  claim every other: Start {
    @has(other) == ((old self).has(other) or (other == start and start.longest >= 2))
  }

  if start.longest >= 2 { @passes.push_back(Pass { start, shortest: 2 }) }
}

// Groups have nobody in common, so their traces can share the lists that are by person.
type Lister {
  found: Candidates,
  givers: Graph,
  // Each person's strongly connected component, which a circle can't leave.
  regions: List<u32>,
  // A circle is traced only from its person with the lowest rank. Those with the most offers rank
  // lowest, so that their offers aren't read again from each of their neighbors.
  ranks: List<u32>,
  is_on_path: List<Bool>,
  // For each person in a trace's `near`, how many handovers it takes to get back to its start.
  distances: List<Int?>,
}

spec fn is_waiting(start: Start, agendas: Map<Size, Agenda>) -> Bool {
  any at in 0..agendas.size { agendas.value_at(at).has(start) }
}

// A listing in progress, with an agenda for each group, by its label.
type GroupListings { pool: read Pool, lister: Lister, agendas: Map<Size, Agenda> }

GroupListings is Jobs {
  fn count(self) -> Size { @agendas.size }

  fn group_of(self, job: Int) -> Size { @agendas.key_at(job) }

  fn is_finished(self, job: Int) -> Bool { @agendas.value_at(job).passes.is_empty() }

  fn advance(edit self, job: Int, edit budget: Budget) fails OutOfBudget {
    claim every start: Start {
      if is_waiting(start, old @agendas) {
        is_waiting(start, @agendas) or was_traced_in_full(start)
      }
    }

    @lister.list_by_length(@pool, edit @agendas.value_at(job), edit budget)
  }
}

// Takes the listings as far as the budget allows.
fn GroupListings.run(edit self, edit budget: Budget) {
  claim every start: Start {
    if is_waiting(start, old @agendas) { is_waiting(start, @agendas) or was_traced_in_full(start) }
  }

  share_equally(edit self, edit budget)
}

fn GroupListings.crowded(self) -> Set<Size> {
  claim every start: Start {
    if result.is_empty() { not is_waiting(start, @agendas) }
  }

  var crowded = Set<Size>()
  for group, agenda in @agendas {
    if not agenda.passes.is_empty() { crowded.add(group) }
  }

  crowded
}

// How often a function has asked whether to follow an offer, forward or backward.
spec fn offers_weighed() -> Int {
  Lister.people_needed.calls.size + Lister.may_join_circle.calls.size
}

// Whether a function has traced every one of the pool's starts, in every group, as far as it goes.
spec fn ran_to_the_end(pool: Pool) -> Bool {
  every start in pool.starts { was_traced_in_full(start) }
}

// Whether a pass from this start has ended that reached its limit, or found no longer path.
spec fn was_traced_in_full(start: Start) -> Bool {
  start.longest < 2
    or any Lister.trace_from(_, _, traced, _, trace, _) returned _ {
      traced.kind == start.kind
        and traced.person == start.person
        and (traced.longest == start.longest or not trace.may_go_on)
    }
}

// Lists every candidate, the shorter ones first.
pub fn all_candidates(pool: Pool, edit budget: Budget) -> Candidates fails OutOfBudget {
  claim fails == Budget.spend failed _
  claim if fails { needed_more_than(budget.left) }
  claim budget.left + steps_paid() == old budget.left
  claim offers_weighed() <= old budget.left - budget.left
  claim if succeeds { ran_to_the_end(pool) }
  claim if succeeds { 100 * result.member_count() <= old budget.left - budget.left }

  var lister = Lister.new(pool), agenda = Agenda {}
  for at, start in pool.starts {
    invariant every other in pool.starts[..at] { other.longest < 2 or agenda.has(other) }

    agenda.add(start)
  }

  lister.list_by_length(pool, edit agenda, edit budget)
  take lister.found
}

// Lists as much as it can, sharing the budget equally among the groups.
pub fn list_candidates(pool: Pool, edit budget: Budget) -> Listing {
  // A listing is called complete only if every group's ran to its end.
  claim if result.is_complete() { ran_to_the_end(pool) }
  claim result.is_complete() or needed_more_than(budget.left)
  claim budget.left + steps_paid() == old budget.left
  claim offers_weighed() <= old budget.left - budget.left

  // The budget also limits the memory that the candidates take.
  claim 100 * result.candidates.member_count() <= old budget.left - budget.left

  var listings = GroupListings { pool, lister: Lister.new(pool), agendas: agendas_by_group(pool) }
  listings.run(edit budget)
  Listing { crowded: listings.crowded(), candidates: take listings.lister.found }
}

fn agendas_by_group(pool: Pool) -> Map<Size, Agenda> {
  claim every start in pool.starts { start.longest < 2 or is_waiting(start, result) }

  var agendas = Map<Size, Agenda>()
  for at, start in pool.starts {
    invariant every other in pool.starts[..at] { other.longest < 2 or is_waiting(other, agendas) }

    agendas.get_or_insert(pool.groups[start.person], Agenda {}).add(start)
  }

  agendas
}

fn Lister.new(pool: Pool) -> Lister {
  count = pool.names.size
  receivers = Graph.of_u32_lists(pool.links.map(links => links.map(link => link.receiver)))
  givers = receivers.reversed()

  var busiest_first = List.filled_by(count, person => person), ranks = List.filled(count, u32(0))
  busiest_first.sort_by_int(person => -(pool.links[person].size + givers.successors(person).size))
  for rank, person in busiest_first { ranks[person] = u32(rank) }

  Lister {
    found: Candidates.new(count),
    givers,
    regions: receivers.strongly_connected_components().labels,
    ranks,
    is_on_path: List.filled(count, false),
    distances: List.filled(count, none),
  }
}

// Each pass retraces the paths of the one before, so the later passes cover several lengths at
// once.
fn Lister.list_by_length(edit self, pool: Pool, edit agenda: Agenda, edit budget: Budget)
    fails OutOfBudget {
  claim fails == Budget.spend failed _
  claim if fails { needed_more_than(budget.left) }
  claim budget.left + steps_paid() == old budget.left
  claim offers_weighed() <= old budget.left - budget.left
  claim 100 * (@found.member_count() - (old @found).member_count()) <= old budget.left - budget.left

  // A start stays on the agenda until its last pass has ended.
  claim if succeeds { agenda.passes.is_empty() }
  claim every start: Start {
    if (old agenda).has(start) { agenda.has(start) or was_traced_in_full(start) }
  }

  while agenda.passes.first() is some(Pass { start, shortest }) {
    longest = min(shortest + shortest / 8, start.longest)
    if agenda.trace is none { agenda.trace = Trace.new(start.person) }
    edit trace = agenda.trace else panic("the pass has begun")
    @trace_from(pool, Start { ..start, longest }, shortest, edit trace, edit budget)
    if trace.may_go_on and longest < start.longest {
      agenda.passes.push_back(Pass { start, shortest: longest + 1 })
    }

    agenda.trace = none
    _ = agenda.passes.pop_front()
  }
}

// Lists a start's candidates that have at least `shortest` people.
fn Lister.trace_from(
  edit self,
  pool: Pool,
  start: Start,
  shortest: Int,
  edit trace: Trace,
  edit budget: Budget,
) fails OutOfBudget {
  claim fails == Budget.spend failed _
  claim if fails { needed_more_than(budget.left) }
  claim if succeeds { trace.path.is_empty() }
  claim budget.left + steps_paid() == old budget.left
  claim offers_weighed() <= old budget.left - budget.left
  claim 100 * (@found.member_count() - (old @found).member_count()) <= old budget.left - budget.left

  far = if start.kind is :circle {
    @measure_distances(start, edit trace, edit budget)
  } else {
    none
  }

  edit path = trace.path
  edit visits = trace.visits
  @is_on_path[start.person] = true
  while path.last() is some(giver) {
    if trace.unkept is some(value) { @keep(start, path, value, edit budget) }
    trace.unkept = none

    budget.spend(2)
    edit visit = visits[visits.size - 1]
    link = pool.links[giver].get(visit.next_link) else {
      @is_on_path[giver] = false
      _ = path.pop()
      _ = visits.pop()
      continue
    }

    visit.next_link += 1
    value = visit.value + link.value
    person = link.receiver
    if start.kind is :circle and person == start.person and path.size >= shortest {
      trace.unkept = value
    }

    if @is_on_path[person] { continue }
    needed = @people_needed(start, person, far) else continue
    if path.size + needed > start.longest {
      trace.may_go_on = true
      continue
    }

    @is_on_path[person] = true
    path.push(person)
    visits.push(Visit { next_link: 0, value })
    if start.kind is :chain and path.size >= shortest { trace.unkept = value }
  }

  for person in trace.near { @distances[person] = none }
}

fn Lister.keep(edit self, start: Start, path: [u32], value: Int, edit budget: Budget)
    fails OutOfBudget {
  budget.spend(path.size * steps_per_member)
  @found.add(start.kind, path, value)
}

// The fewest people that a path needs if it goes on to this one, counting them. It's none if such a
// path can never become a candidate.
fn Lister.people_needed(self, start: Start, person: u32, far: Int?) -> Int? {
  if start.kind is :chain { return 1 }
  if @may_join_circle(start, person) { @distances[person] else far } else { none }
}

fn Lister.may_join_circle(self, start: Start, person: u32) -> Bool {
  @ranks[person] > @ranks[start.person] and @regions[person] == @regions[start.person]
}

// Searches backward from a circle's start, for half of its length. Returns the least distance that
// anyone who wasn't reached could have, or none if they have no way back.
fn Lister.measure_distances(edit self, start: Start, edit trace: Trace, edit budget: Budget) -> Int?
    fails OutOfBudget {
  claim budget.left + steps_paid() == old budget.left
  claim offers_weighed() <= old budget.left - budget.left

  while trace.near.get(trace.expanded) is some(person) {
    distance = (@distances[person] else 0) + 1  // Only the start has none.
    if distance > start.longest / 2 { return distance }

    budget.spend(@givers.successors(person).size)
    trace.expanded += 1
    for giver in @givers.successors(person) {
      if @may_join_circle(start, giver) and @distances[giver] is none {
        @distances[giver] = distance
        trace.near.push(giver)
      }
    }
  }

  none
}
