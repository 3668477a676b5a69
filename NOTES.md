# Notes

## Open questions about the spec
None.

## Rules that must always hold
1. Unless I'm a donor, I give only if I also receive.
2. I take part at most once in a plan, counting the confirmed swaps but not the done ones.
3. I'm only given an item that suits me, and never in a circle or chain that's longer than its limit.
4. Once my swap is confirmed, it stays as it is until it's done or one of its own people withdraws. No
   change of offers, donors or limits breaks it.
5. Once I've withdrawn, I'm in no plan.
6. A plan is called best only if the search finished, and then no permitted plan is worth more.
7. A call never spends more steps than its budget.
8. If I've ever been a donor or in an offer, I can always withdraw.
9. Once my swap is done, nothing changes its record, and I'm in no later swap except by offers that were
   added afterwards.
10. A refused change leaves the market exactly as it was.
11. The limits that I read are the ones that my plans go by.
12. Changing a limit changes no offer, no donor and no record of a done swap.
13. A program that imports the package can be released, whichever calls it makes.
14. Offers that no longer stand use none of my budget.
15. My small group's swaps are worth no less because a separate crowd shares the market. README.md says
    how small.

## Other rules
- Names are compared byte for byte, so "Ann" and "ann" are two people.
- An offer's value is a whole number from 0 to 2^32 - 1, so that totals are exact.
- A donor may receive, and so be in a circle or another donor's chain instead of starting their own.
- A limit below 2 isn't an error. It allows no swap of that kind.
- A limit that a change doesn't give stays as it is, even a chain limit that was first taken from the
  circle's. Giving neither limit, or the same one again, is harmless.
- Candidates, plans, ceilings and confirmations go by the limits of the moment, so a swap from an earlier
  plan may be too long to confirm.
- A limit can't be set below the length of a confirmed swap of its kind. A cut chain counts as it stands,
  and a done swap doesn't count. The refusal names one such swap, and neither limit changes.
- A higher chain limit lets a cut chain go further, but lengthens no other confirmed swap.
- A listed swap that's worth 0 is planned if all of its people are otherwise free.
- The same calls in the same order always give the same plan. Which of two equally good plans that is
  can depend on the order of the offers.
- Plans and candidates write a circle from its first name in byte order. A confirmed circle stays as
  it was written, and the same circle written from another of its people is refused as an overlap.
- People in confirmed swaps still link a group by their standing offers, when the budget is shared.
- A plan that reaches its ceiling is still `unfinished` if some candidates weren't listed.
- A withdrawal from a chain releases everyone after that person, even a donor who could go on alone.
- A chain that a withdrawal has cut can no longer be continued once it's confirmed again, whether
  longer or as it stands. If only its donor is left, it's released.
- A withdrawal can't be undone, and repeating one is harmless.
- Confirming a swap with someone who has withdrawn is refused for that, and not for their ended offers.
- An offer stands until it's taken back, or one of its two people withdraws or has a swap marked done.
- Adding an offer that stands changes its value, even in a confirmed swap. A new offer may continue a
  cut chain, but lengthens no other confirmed swap.
- Someone who has withdrawn can't be named in a new offer, or made a donor.
- An offer can be taken back only if it stands and no confirmed swap uses it.
- A swap can be marked done only as it's confirmed now. It's recorded with its value at that moment, and
  none of its people is a donor any longer. They may come back.
- If a list has several faults, the refusal is for the first. But in a list to add, an offer to oneself
  or with two values comes before anyone who has withdrawn, and a giver before their receiver.
- A change's time depends on the offers and people that it touches, and not on the market's size.
