// Divides a market into sections that no standing offer links, each of which has its own share of
// a plan's budget. README.md calls them separate groups.

import graph { UnionFind }
import ./roster { Roster }

// An offer's position among the market's, and the label of its section.
pub data PlacedOffer { at: Size, section: Size }

// Offers count even if their people have confirmed swaps. Otherwise one confirmation could split a
// crowd into many sections, and so shrink everyone else's share.
pub fn place_offers(people: Roster, offer_count: Size) -> List<PlacedOffer> {
  claim result.size == offer_count and every at, offer in result { offer.at == at }

  var linked = UnionFind.new()
  for at in 0..offer_count {
    _ = linked.union(people.number_at(2 * at), people.number_at(2 * at + 1))
  }

  List.filled_by(offer_count, at => PlacedOffer {
    at,
    section: linked.find(people.number_at(2 * at)),
  })
}
