// A list of mentions of people, which can find one person's without reading anyone else's. It also
// remembers everyone whom it has ever mentioned.
//
// Its only user is `OfferBook`, which keeps two mentions for each offer. The offer at position `at`
// has mention `2 * at` for its giver, and `2 * at + 1` for its receiver.

part proofs/roster

// Time is only for a proof, and isn't stored. The roster's `clock` ticks as each mention is added,
// so following `newer` always leads to a later time, and can't go round in a circle. Positions
// can't show that, since a removal moves the last mention.
spec data Time { ticks: Int }

// Each person's mentions are linked through one shared list. A set for each person was simpler, but
// made `Market.new` up to three times slower.
data Mention { person: u32, newer: u32?, older: u32?, added: ProofOnly<Time> }

// `newest` has each person's latest mention, if they have any now. A mention's person is a position
// in it, so nobody is ever removed.
pub type Roster { newest: Map<Text, u32?>, mentions: List<Mention>, clock: ProofOnly<Time> }
  claim every mention in @mentions {
    mention.person < @newest.size and mention.added.ticks < @clock.ticks
  }
  claim every at, mention in @mentions {
    if mention.newer is some(next) {
      @mentions.get(next) is some(newer)
        and newer.person == mention.person
        and newer.added.ticks > mention.added.ticks
        and points_to(newer.older, at)
    } else {
      mention.person < @newest.size and points_to(@newest.value_at(mention.person), at)
    }
  }
  claim every at, mention in @mentions {
    if mention.older is some(next) {
      @mentions.get(next) is some(older) and points_to(older.newer, at)
    }
  }
  claim every person in 0..@newest.size {
    if @newest.value_at(person) is some(at) {
      @mentions.get(at) is some(mention) and mention.person == person and mention.newer is none
    }
  }

spec fn points_to(link: u32?, at: Int) -> Bool { link is some(target) and target == at }

pub spec fn Roster.mention_count(self) -> Int { @mentions.size }

pub spec fn Roster.is_mention_of(self, at: Int, name: Str) -> Bool {
  @mentions.get(at) is some(mention)
    and mention.person < @newest.size
    and @newest.key_at(mention.person) == name
}

pub fn Roster.new() -> Roster {
  Roster { newest: Map(), mentions: [], clock: proof_only(Time { ticks: 0 }) }
}

pub fn Roster.has(self, person: Str) -> Bool { @newest.has(person) }

// The number of the person who is mentioned at this position.
pub fn Roster.number_at(self, at: Size) -> u32 { @mentions[at].person }

// Returns the position of one of a person's mentions.
pub fn Roster.find_mention(self, person: Str) -> u32? {
  claim if result is some(at) {
    @is_mention_of(at, person)
  } else {
    every at: Int { not @is_mention_of(at, person) }
  }

  prove every at in 0..@mentions.size { @newest.value_at(@mentions[at].person) is not none } by {
    leads_to_newest(self, at)
  }

  try @newest.get(person)
}

// Adds a mention after the others, and adds the person if they're new.
pub fn Roster.push_mention(edit self, name: Str) {
  spec count = (old self).mention_count()

  claim every other: Text { @has(other) == (other == name or (old self).has(other)) }
  claim @mention_count() == count + 1
  claim every i: Int, other: Text {
    @is_mention_of(i, other)
      == if i == count { other == name } else { (old self).is_mention_of(i, other) }
  }

  at = u32(@mentions.size)
  person = @newest.position_or_insert(name, none)
  older = replace(edit @newest.value_at(person), at)
  if older is some(other) { @mentions[other].newer = at }
  @mentions.push(Mention { person: u32(person), newer: none, older, added: @clock })
  @clock = proof_only(Time { ticks: @clock.ticks + 1 })
}

// Removes a mention, and moves the last one into the gap.
pub fn Roster.swap_remove_mention(edit self, at: Size) {
  require at < @mentions.size
  claim every name: Text { @has(name) == (old self).has(name) }
  claim @mention_count() == (old self).mention_count() - 1
  claim every i in 0..@mention_count() {
    every name: Text {
      @is_mention_of(i, name)
        == (old self).is_mention_of(if i == at { @mention_count() } else { i }, name)
    }
  }

  gone = @mentions[at]
  if gone.older is some(other) { @mentions[other].newer = gone.newer }
  if gone.newer is some(other) {
    @mentions[other].older = gone.older
  } else {
    @newest.value_at(gone.person) = gone.older
  }

  _ = @mentions.swap_remove(at)
  moved = @mentions.get(at) else return
  if moved.older is some(other) { @mentions[other].newer = u32(at) }
  if moved.newer is some(other) {
    @mentions[other].older = u32(at)
  } else {
    @newest.value_at(moved.person) = u32(at)
  }
}
