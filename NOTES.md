# Notes

## Open questions about the spec
None.

## Rules that must always hold
1. Unless I'm a donor, I give only if I also receive.
2. I take part at most once in a plan, counting the confirmed swaps but not the done ones.
3. I'm only given an item that suits me, and never in a circle or chain that's longer than its limit.
4. Once my swap is confirmed, it stays as it is until it's done or one of its own people withdraws. No
   change of offers, donors or limits breaks it.
5. If I've ever been a donor or in an offer, I can always withdraw, and then I'm in no plan.
6. Once my swap is done, nothing changes its record, and I'm in no later swap except by offers that were
   added afterwards.
7. The limits that I read are the ones that my plans go by, and changing one changes nothing else.
8. A refused change leaves the market exactly as it was.
9. A plan is called best only if the search finished, and then no permitted plan is worth more.
10. A call never spends more steps than its budget, and none on offers that no longer stand.
11. My small group's swaps are worth no less because a separate crowd shares the market. README.md says
    how small.
12. A program that imports the package can be released, whichever calls it makes.

## Other rules
- Names are compared byte for byte, so "Ann" and "ann" are two people.
- A donor may receive, and so be in a circle or another donor's chain instead of starting their own.
- A limit below 2 isn't an error, and allows no swap of that kind. A chain limit that was taken from the
  circle's doesn't follow it afterwards. A swap from an earlier plan is confirmed by today's limits.
- A cut chain counts against a new limit as it stands. New offers or a higher limit can take it further,
  until it's confirmed again, whether longer or as it stands. Everyone after the cut is released, even a
  donor who could go on alone.
- Repeating a confirmation, a withdrawal or a limit is harmless, and so is setting neither limit.
- Plans and candidates write a circle from its first name in byte order. A confirmed circle stays as
  it was written, and the same circle written from another of its people is refused as an overlap.
- A listed swap that's worth 0 is planned if all of its people are otherwise free.
- Which of two equally good plans is chosen can depend on the order of the offers.
- A plan that reaches its ceiling is still `unfinished` if some candidates weren't listed.
- People in confirmed swaps still link a group by their standing offers, when the budget is shared.
- If a list has several faults, the refusal is for the first. But in a list to add, an offer to oneself
  or with two values comes before anyone who has withdrawn, and a giver before their receiver. In a swap
  to confirm, someone who has withdrawn comes before their ended offers.
