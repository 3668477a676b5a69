// The part of a market that's still open to planning, with people numbered from 0.

import ./groups { GroupedOffer }
import ./ledger { Ledger }
import ./swap { Kind, Swap }
import ./terms { Terms }

pub data Link { receiver: u32, value: u32 }

// A person from whom circles or chains are traced, and how many people those may have.
pub data Start { kind: Kind, person: u32, longest: Int }

// `links` holds each person's offers, the most valuable first, and `groups` their group's label.
pub data Pool {
  names: List<Text>,
  groups: List<Size>,
  links: List<List<Link>>,
  starts: List<Start>,
}

// The last person of an open chain is in the pool as a donor who can't receive.
pub fn Pool.new(terms: Terms, offers: [GroupedOffer], ledger: Ledger) -> Pool {
  var pool = Pool { names: [], groups: [], links: [], starts: [] }, numbers = Map<Text, u32>()
  for offer in offers {
    (giver, receiver) = terms.offers.values.key_at(offer.at)
    if ledger.booking_of(receiver) is none
        and (ledger.booking_of(giver) is none or ledger.open_chain_ending_at(giver) is not none) {
      from = pool.number_of(giver, offer.group, edit numbers)
      to = pool.number_of(receiver, offer.group, edit numbers)
      pool.links[from].push(Link { receiver: to, value: terms.offers.values.value_at(offer.at) })
    }
  }

  for edit links in pool.links { links.sort_by_int(link => -Int(link.value)) }

  for name, person in numbers {
    if ledger.open_chain_ending_at(name) is some(chain) {
      pool.starts.push(Start {
        kind: :chain,
        person,
        longest: terms.longest_chain - chain.people.size + 1,
      })

      continue
    }

    pool.starts.push(Start { kind: :circle, person, longest: terms.longest_circle })
    if terms.donors.has(name) {
      pool.starts.push(Start { kind: :chain, person, longest: terms.longest_chain })
    }
  }

  pool
}

// Adds the person if they're new.
fn Pool.number_of(edit self, name: Str, group: Size, edit numbers: Map<Text, u32>) -> u32 {
  if numbers.get(name) is some(known) { return known }

  number = u32(@names.size)
  numbers[name] = number
  @names.push(name)
  @groups.push(group)
  @links.push([])
  number
}

// Turns a candidate back into names. If it continues an open chain, this is the whole chain.
pub fn Pool.swap_of(self, kind: Kind, members: [u32], ledger: Ledger) -> Swap {
  people = members.map(member => @names[member])
  if kind is :circle {
    // The numbers change from one plan to the next, and the same circle should still compare equal.
    first = people.find_min_by(name => name[..]) else panic("a candidate has people")
    return Swap.circle(people[first..] + people[..first])
  }

  chain = ledger.open_chain_ending_at(people[0]) else return Swap.chain(people)
  Swap.chain(chain.people + people[1..])
}

// What the pool would be worth if everyone's most valuable offer were taken.
pub fn Pool.ceiling(self) -> Int { @links.sum(links => Int(links.first()?.value else 0)) }
