// Divides a market into groups that no standing offer links, each of which has its own share of a
// plan's budget.

import graph { UnionFind }
import ./offer_book { OfferBook }

// An offer's position among the market's, and the label of its group.
pub data GroupedOffer { at: Size, group: Size }

// Returns every offer, in order, with its group.
//
// Offers count even if their people have confirmed swaps. Otherwise one confirmation could split a
// crowd into many groups, and so shrink everyone else's share.
pub fn find_groups(offers: OfferBook) -> List<GroupedOffer> {
  claim result.size == offers.values.size and every at, offer in result { offer.at == at }

  var linked = UnionFind.new()
  for at in 0..offers.values.size {
    (giver, receiver) = offers.people_at(at)
    _ = linked.union(giver, receiver)
  }

  List.filled_by(offers.values.size, at => {
    (giver, _) = offers.people_at(at)
    GroupedOffer { at, group: linked.find(giver) }
  })
}
