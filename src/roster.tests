import random

test "a roster finds the same mentions as a plain list, and forgets nobody" (seed: u32) {
  var rng = random.new(seed), roster = Roster.new(), names = List<Text>(), known = Set<Text>()
  for _ in 0..200 {
    name = "{rng.below(5)}"
    if not names.is_empty() and rng.chance(0.5) {
      at = rng.below(names.size)
      roster.swap_remove_mention(at)
      _ = names.swap_remove(at)
    } else {
      roster.push_mention(name)
      names.push(name)
      known.add(name)
    }

    for person in List.filled_by(5, n => "{n}") {
      expect roster.has(person) == known.has(person)
      expect if roster.find_mention(person) is some(at) {
        names[at] == person
      } else {
        not names.has(person)
      }
    }
  }
}
