// Why a search never loses sight of a packing that's better than its best.

part of search

// Any packing that's worth more than `best` is in one of the open branches.
pub spec fn Search.has_lost_nothing(self) -> Bool {
  every rival: Rival {
    if @is_beaten_by(rival) { @is_open_to(rival) }
  }
}

spec fn Search.is_beaten_by(self, rival: Rival) -> Bool {
  @candidates.is_packing(rival.ids) and @candidates.worth(rival.ids) > @best.value
}

spec fn Search.is_open_to(self, rival: Rival) -> Bool {
  any branch in @open.items() { branch.holds(@candidates, rival) }
}

spec fn Branch.holds(self, candidates: Candidates, rival: Rival) -> Bool {
  candidates.worth(rival.ids) <= @ceiling and every id in rival.ids { @relaxation.has(id) }
}

spec fn puts_together(candidates: Candidates, rival: Rival, a: u32, b: u32) -> Bool {
  any id in rival.ids {
    candidates.people_in(id).has(a) and candidates.people_in(id).has(b)
  }
}

proof fn better_by_a_unit(search: Search, rival: Rival) {
  require search.is_beaten_by(rival)
  claim search.candidates.worth(rival.ids) >= search.best.value + search.unit

  worth_is_a_multiple(search.candidates, rival.ids, search.unit)
}

proof fn first_branch_bounds_all(search: Search, rival: Rival) {
  require search.is_open_to(rival)
  claim search.open.items().first() is some(first)
    and search.candidates.worth(rival.ids) <= first.ceiling - first.ceiling % search.unit

  // The heap keeps the highest ceiling first.
  heap_root_is_minimum(search.open.items(), is_more_promising)
  worth_is_a_multiple(search.candidates, rival.ids, search.unit)
}
