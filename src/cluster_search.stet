// The search of each cluster, along with what ties it to the pool that the cluster came from.

import ./budget { Budget, needed_more_than, steps_paid }
import ./clusters { Cluster }
import ./ledger { Booking, Ledger }
import ./pool { Pool }
import ./search { Search }
import ./sharing { Job, share_equally }

// `label` is that of the cluster's group, and `people` holds their numbers in the pool.
pub data ClusterSearch { label: Size, people: List<u32>, search: Search }

pub ClusterSearch is Job {
  fn group(self) -> Size { @label }

  fn is_finished(self) -> Bool { @search.is_finished() }
}

pub fn ClusterSearch.new(cluster: Cluster, pool: Pool) -> ClusterSearch {
  ClusterSearch {
    label: pool.groups[cluster.people[0]],
    people: cluster.people,
    search: Search.new(cluster.candidates),
  }
}

// Adds the best swaps that the search has found to the draft.
pub fn ClusterSearch.book_best(self, pool: Pool, edit draft: Ledger) {
  for id in @search.best_topped_up().chosen {
    members = @search.candidates.members(id).map(person => @people[person])
    swap = pool.swap_of(@search.candidates.kind(id), members, draft)
    draft.book(Booking { is_open: swap.kind is :chain, swap })
  }
}

pub spec fn have_only_advanced(earlier: [ClusterSearch], clusters: [ClusterSearch]) -> Bool {
  clusters.size == earlier.size and every at, before in earlier {
    identical(clusters[at].search.candidates, before.search.candidates)
      and if before.search.has_lost_nothing() { clusters[at].search.has_lost_nothing() }
  }
}

// Takes the searches as far as the budget allows.
pub fn search_clusters(edit clusters: [ClusterSearch], edit budget: Budget) {
  claim budget.left + steps_paid() == old budget.left
  claim (every cluster in clusters { cluster.search.is_finished() })
    or needed_more_than(budget.left)
  claim have_only_advanced(old clusters, clusters)

  share_equally(edit clusters, edit budget, (edit cluster, edit share) => {
    cluster.search.advance(edit share)
  })
}
