// The search of each cluster, along with what ties it to the pool that the cluster came from.

import ./budget { Budget, OutOfBudget, needed_more_than, steps_paid }
import ./clusters { Cluster }
import ./ledger { Booking, Ledger }
import ./pool { Pool }
import ./search { Search }
import ./sharing { Jobs, share_equally }

// The search numbers its people from 0, and `people` holds their numbers in the pool.
pub type ClusterSearch { pub readonly group: Size, people: List<u32>, pub readonly search: Search }
  claim @search.has_lost_nothing()

pub fn ClusterSearch.new(cluster: Cluster, pool: Pool) -> ClusterSearch {
  ClusterSearch {
    group: pool.groups[cluster.people[0]],
    people: cluster.people,
    search: Search.new(cluster.candidates),
  }
}

// Adds the best swaps that the search has found to the draft.
pub fn ClusterSearch.book_best(self, pool: Pool, edit draft: Ledger) {
  for id in @search.best_topped_up().chosen {
    members = @search.candidates.members(id).map(person => @people[person])
    swap = pool.swap_of(@search.candidates.kind(id), members, draft)
    draft.book(Booking { is_open: swap.kind is :chain, swap })
  }
}

pub data Searches { clusters: List<ClusterSearch> }

Searches is Jobs {
  fn count(self) -> Size { @clusters.size }

  fn group_of(self, job: Int) -> Size { @clusters[job].group }

  fn is_finished(self, job: Int) -> Bool { @clusters[job].search.is_finished() }

  fn advance(edit self, job: Int, edit budget: Budget) fails OutOfBudget {
    @clusters[job].search.advance(edit budget)
  }
}

pub spec fn Searches.have_finished(self) -> Bool {
  every cluster in @clusters { cluster.search.is_finished() }
}

// Takes the searches as far as the budget allows.
pub fn Searches.run(edit self, edit budget: Budget) {
  claim budget.left + steps_paid() == old budget.left
  claim @have_finished() or needed_more_than(budget.left)
  claim @clusters.size == old @clusters.size and every at, before in old @clusters {
    identical(@clusters[at].search.candidates, before.search.candidates)
  }

  share_equally(edit self, edit budget)
}
