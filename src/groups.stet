// Divides a market into groups that no standing offer links, each of which has its own share of a
// plan's budget.

import graph { UnionFind }
import ./roster { Roster }

// An offer's position among the market's, and the label of its group.
pub data GroupedOffer { at: Size, group: Size }

// Returns every offer, in order, with its group.
//
// Offers count even if their people have confirmed swaps. Otherwise one confirmation could split a
// crowd into many groups, and so shrink everyone else's share.
pub fn find_groups(people: Roster, offer_count: Size) -> List<GroupedOffer> {
  claim result.size == offer_count and every at, offer in result { offer.at == at }

  var linked = UnionFind.new()
  for at in 0..offer_count {
    _ = linked.union(people.number_at(2 * at), people.number_at(2 * at + 1))
  }

  List.filled_by(offer_count, at => GroupedOffer {
    at,
    group: linked.find(people.number_at(2 * at)),
  })
}
