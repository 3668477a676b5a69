// Lists the circles and chains in a pool.

import graph { Graph }
import ./budget { Budget, OutOfBudget, needed_more_than, steps_paid }
import ./candidates { Candidates }
import ./pool { Pool, Start }

// Keeping a candidate costs this for each of its people. It pays for preparing the candidate for
// the search, and makes the budget a limit on memory too.
pub const steps_per_member = 100

// If the budget ran out, the listing isn't complete, and what it lacks is the longer candidates.
pub data Listing { candidates: Candidates, is_complete: Bool }

// A person on the path that's being traced: which of their links is next, and what the path up to
// them is worth.
data Visit { next_link: Size, value: Int }

type Lister {
  found: Candidates,
  givers: Graph,
  // Each person's strongly connected component, which a circle can't leave.
  regions: List<u32>,
  // A circle is traced only from its person with the lowest rank. Those with the most offers rank
  // lowest, so that their offers aren't read again from each of their neighbors.
  ranks: List<u32>,
  is_on_path: List<Bool>,
  // For each person in `near`, how many handovers it takes to get back to the circle's start.
  distances: List<Int?>,
  near: List<u32>,
}

// How often a function has asked whether to follow an offer, forward or backward.
spec fn offers_weighed() -> Int {
  Lister.people_needed.calls.size + Lister.may_join_circle.calls.size
}

pub fn list_candidates(pool: Pool, edit budget: Budget) -> Listing {
  claim result.is_complete == not Budget.spend failed _
  claim result.is_complete or needed_more_than(budget.left)
  claim budget.left + steps_paid() == old budget.left
  claim offers_weighed() <= old budget.left - budget.left

  // The budget also limits the memory that the candidates take.
  claim 100 * result.candidates.member_count() <= old budget.left - budget.left

  var lister = Lister.new(pool), is_complete = true
  lister.list_by_length(pool, edit budget) catch OutOfBudget(_) { is_complete = false }
  Listing { candidates: take lister.found, is_complete }
}

fn Lister.new(pool: Pool) -> Lister {
  count = pool.names.size
  receivers = Graph.of_u32_lists(pool.links.map(links => links.map(link => link.receiver)))
  givers = receivers.reversed()

  var busiest_first = List.filled_by(count, person => person), ranks = List.filled(count, u32(0))
  busiest_first.sort_by_int(person => -(pool.links[person].size + givers.successors(person).size))
  for rank, person in busiest_first { ranks[person] = u32(rank) }

  Lister {
    found: Candidates.new(count),
    givers,
    regions: receivers.strongly_connected_components().labels,
    ranks,
    is_on_path: List.filled(count, false),
    distances: List.filled(count, none),
    near: [],
  }
}

// Each pass retraces the paths of the one before, so the later passes cover several lengths at
// once.
fn Lister.list_by_length(edit self, pool: Pool, edit budget: Budget) fails OutOfBudget {
  claim budget.left + steps_paid() == old budget.left
  claim offers_weighed() <= old budget.left - budget.left

  var starts = pool.starts.filter(start => start.longest >= 2), shortest = 2
  while not starts.is_empty() {
    longest = shortest + shortest / 8
    var unfinished = List<Start>()
    for start in starts {
      may_go_on = @trace_from(
        pool,
        Start { ..start, longest: min(longest, start.longest) },
        shortest,
        edit budget,
      )
      if may_go_on and longest < start.longest { unfinished.push(start) }
    }

    starts = unfinished
    shortest = longest + 1
  }
}

// Lists a start's candidates that have at least `shortest` people, and returns whether it may have
// some that are over its limit.
fn Lister.trace_from(
  edit self,
  pool: Pool,
  start: Start,
  shortest: Int,
  edit budget: Budget,
) -> Bool fails OutOfBudget {
  claim budget.left + steps_paid() == old budget.left
  claim offers_weighed() <= old budget.left - budget.left

  far = if start.kind is :circle { @measure_distances(start, edit budget) } else { none }
  var path: List<u32> = [start.person], may_go_on = false
  var visits: List<Visit> = [Visit { next_link: 0, value: 0 }]
  @is_on_path[start.person] = true
  while path.last() is some(giver) {
    budget.spend(2)
    edit visit = visits[visits.size - 1]
    link = pool.links[giver].get(visit.next_link) else {
      @is_on_path[giver] = false
      _ = path.pop()
      _ = visits.pop()
      continue
    }

    visit.next_link += 1
    value = visit.value + link.value
    person = link.receiver
    if start.kind is :circle and person == start.person and path.size >= shortest {
      @keep(start, path, value, edit budget)
    }

    if @is_on_path[person] { continue }
    needed = @people_needed(start, person, far) else continue
    if path.size + needed > start.longest {
      may_go_on = true
      continue
    }

    @is_on_path[person] = true
    path.push(person)
    visits.push(Visit { next_link: 0, value })
    if start.kind is :chain and path.size >= shortest { @keep(start, path, value, edit budget) }
  }

  may_go_on
}

fn Lister.keep(edit self, start: Start, path: [u32], value: Int, edit budget: Budget)
    fails OutOfBudget {
  budget.spend(path.size * steps_per_member)
  @found.add(start.kind, path, value)
}

// The fewest people that a path needs if it goes on to this one, counting them. It's none if such a
// path can never become a candidate.
fn Lister.people_needed(self, start: Start, person: u32, far: Int?) -> Int? {
  if start.kind is :chain { return 1 }
  if @may_join_circle(start, person) { @distances[person] else far } else { none }
}

fn Lister.may_join_circle(self, start: Start, person: u32) -> Bool {
  @ranks[person] > @ranks[start.person] and @regions[person] == @regions[start.person]
}

// Searches backward from a circle's start, for half of its length. Returns the least distance that
// anyone who wasn't reached could have, or none if they have no way back.
fn Lister.measure_distances(edit self, start: Start, edit budget: Budget) -> Int?
    fails OutOfBudget {
  claim budget.left + steps_paid() == old budget.left
  claim offers_weighed() <= old budget.left - budget.left

  for person in @near { @distances[person] = none }
  @near = [start.person]

  var expanded = 0
  for distance in 1..=start.longest / 2 {
    reached = @near.size
    for at in expanded..reached {
      budget.spend(@givers.successors(@near[at]).size)
      for giver in @givers.successors(@near[at]) {
        if @may_join_circle(start, giver) and @distances[giver] is none {
          @distances[giver] = distance
          @near.push(giver)
        }
      }
    }

    if @near.size == reached { return none }
    expanded = reached
  }

  start.longest / 2 + 1
}
