// Why a person's newest mention can't be lost while they have any.

part of roster

// The newer links can't go round in a circle, so they end at the newest.
proof fn leads_to_newest(roster: Roster, at: Size) {
  require at < roster.mentions.size
  claim roster.newest.value_at(roster.mentions[at].person) is not none
  decreases roster.clock.ticks - roster.mentions[at].added.ticks

  if roster.mentions[at].newer is some(newer) { leads_to_newest(roster, newer) }
}
