test "a circle closes, and a chain doesn't" {
  there = Handover { giver: "ann", receiver: "bo" }
  back = Handover { giver: "bo", receiver: "ann" }
  expect Swap.circle(["ann", "bo"]).handovers() == [there, back]
  expect Swap.chain(["ann", "bo"]).handovers() == [there]
}

expect Swap { kind: each(Kind.all), people: [] }.handovers().is_empty()
expect "{Swap.circle(["ann", "bo", "cy"])}" == "ann -> bo -> cy -> ann"
expect "{Swap.chain(["ann", "bo", "cy"])}" == "ann -> bo -> cy"
