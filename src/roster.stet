// Everyone who has ever been in a market, and where its offers mention them. It finds a person's
// offers without reading anyone else's.

// Each person's mentions are linked through one shared list. A set for each person was simpler, but
// made `Market.new` up to three times slower.
data Mention { person: u32, newer: u32?, older: u32? }

// A mention's person is a position in `newest`, from which nobody is ever removed.
pub type Roster { newest: Map<Text, u32?>, mentions: List<Mention> }

pub fn Roster.new() -> Roster { Roster { newest: Map(), mentions: [] } }

pub fn Roster.has(self, person: Str) -> Bool { @newest.has(person) }

pub fn Roster.add(edit self, person: Str) { _ = @newest.position_or_insert(person, none) }

// Returns the position of one of a person's mentions.
pub fn Roster.find_mention(self, person: Str) -> u32? { try @newest.get(person) }

// Adds a mention after the others, and adds the person if they're new.
pub fn Roster.push_mention(edit self, name: Str) {
  at = u32(@mentions.size)
  person = @newest.position_or_insert(name, none)
  older = replace(edit @newest.value_at(person), at)
  if older is some(other) { @mentions[other].newer = at }
  @mentions.push(Mention { person: u32(person), newer: none, older })
}

// Removes a mention, and moves the last one into the gap.
pub fn Roster.swap_remove_mention(edit self, at: Size) {
  require at < @mentions.size

  gone = @mentions[at]
  if gone.older is some(other) { @mentions[other].newer = gone.newer }
  if gone.newer is some(other) {
    @mentions[other].older = gone.older
  } else {
    @newest.value_at(gone.person) = gone.older
  }

  _ = @mentions.swap_remove(at)
  moved = @mentions.get(at) else return
  if moved.older is some(other) { @mentions[other].newer = u32(at) }
  if moved.newer is some(other) {
    @mentions[other].older = u32(at)
  } else {
    @newest.value_at(moved.person) = u32(at)
  }
}
