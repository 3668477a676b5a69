// Circles and chains, apart from any market.

pub type Kind = circle | chain

// Each person gives to the next. In a circle the last gives to the first, and in a chain the last
// gives nothing.
pub data Swap { kind: Kind, people: List<Text> }

pub data Handover { giver: Text, receiver: Text }

pub fn Swap.circle(take people: List<Text>) -> Swap { Swap { kind: :circle, people } }

// The donor comes first.
pub fn Swap.chain(take people: List<Text>) -> Swap { Swap { kind: :chain, people } }

// Lists who gives to whom.
pub fn Swap.handovers(self) -> List<Handover> {
  claim result.size == if @kind is :circle { @people.size } else { max(@people.size - 1, 0) }
  claim every at, handover in result {
    handover.giver == @people[at] and handover.receiver == (@people.get(at + 1) else @people[0])
  }

  List.filled_by(@giver_count(), at => Handover {
    giver: @people[at],
    receiver: @people[@after(at)],
  })
}

internal fn Swap.giver_count(self) -> Size {
  if @kind is :chain and not @people.is_empty() { @people.size - 1 } else { @people.size }
}

// The position of whoever receives from the person at this position.
internal fn Swap.after(self, at: Size) -> Int {
  if at + 1 == @people.size { 0 } else { at + 1 }
}

// Returns as much of the swap as can take place without one of its people.
internal fn Swap.part_before(self, person: Str) -> Swap? {
  if @kind is :chain and @people.find(person) is some(at) and at >= 2 {
    return Swap.chain(@people[..at])
  }

  none
}

Swap is Shown {
  fn text(self) -> Text {
    path = @people.join(" -> ")
    if @kind is :circle and @people.first() is some(first) { "{path} -> {first}" } else { path }
  }
}
