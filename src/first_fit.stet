// Gives each start in turn the first swap that fits. Unlike a listing, this reads the offers at
// most once for each start, however many candidates there are.

import ./budget { Budget, OutOfBudget, steps_paid }
import ./pool { Pool, Start }
import ./swap { Kind }

const steps_per_link = 2

pub data Fit { kind: Kind, members: List<u32> }

// The search for a circle from `start` reached a person by an offer from `giver`.
data Arrival { start: u32, giver: u32 }

type Fitter { is_taken: List<Bool>, arrivals: List<Arrival?> }

// The swaps have nobody in common. Unless the budget runs out, the other people have none left.
pub fn first_fits(pool: Pool, edit budget: Budget) -> List<Fit> {
  claim budget.left + steps_paid() == old budget.left

  count = pool.names.size
  var fitter = Fitter { is_taken: List.filled(count, false), arrivals: List.filled(count, none) }
  var fits = List<Fit>()

  // Those with the fewest offers go first, since they're the easiest to leave with none.
  for start in pool.starts.sorted_by(start => pool.links[start.person].size) {
    if fitter.is_taken[start.person] { continue }

    members = match start.kind {
      :circle => fitter.take_circle(pool, start, edit budget)
      :chain => fitter.take_chain(pool, start, edit budget)
    } catch OutOfBudget(_) {
      break
    }

    if members is some(found) { fits.push(Fit { kind: start.kind, members: found }) }
  }

  fits
}

// Takes a shortest circle, by searching breadth first.
fn Fitter.take_circle(edit self, pool: Pool, start: Start, edit budget: Budget) -> List<u32>?
    fails OutOfBudget {
  claim budget.left + steps_paid() == old budget.left

  var givers: List<u32> = [start.person]
  for _ in 0..start.longest {
    var receivers = List<u32>()
    for giver in givers {
      budget.spend(pool.links[giver].size * steps_per_link)
      for link in pool.links[giver] {
        person = link.receiver
        if person == start.person { return @take_path(start.person, giver) }
        if @is_taken[person] or @arrivals[person]?.start == start.person { continue }

        @arrivals[person] = Arrival { start: start.person, giver }
        receivers.push(person)
      }
    }

    if receivers.is_empty() { break }
    givers = receivers
  }

  none
}

// Takes the people by whom the search from `first` reached `last`, and those two.
fn Fitter.take_path(edit self, first: u32, last: u32) -> List<u32> {
  var path: List<u32> = [last], person = last
  while person != first {
    person = @arrivals[person]?.giver else panic("the search reached everyone on the path")
    path.push(person)
  }

  for member in path { @is_taken[member] = true }
  path.reversed()
}

// Takes a chain that follows the most valuable offer each time, for as long as it can.
fn Fitter.take_chain(edit self, pool: Pool, start: Start, edit budget: Budget) -> List<u32>?
    fails OutOfBudget {
  claim budget.left + steps_paid() == old budget.left

  var path: List<u32> = [start.person]
  while path.size < start.longest {
    giver = path[path.size - 1]
    budget.spend(pool.links[giver].size * steps_per_link)
    link = pool.links[giver].first_where(link => not @is_taken[link.receiver]) else break
    @is_taken[giver] = true
    @is_taken[link.receiver] = true
    path.push(link.receiver)
  }

  if path.size >= 2 { path } else { none }
}
