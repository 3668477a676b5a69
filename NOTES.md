# Notes

## Open questions about the spec
- **What is left of a confirmed swap when one of its own people withdraws?** A circle is released
  whole, since otherwise someone would give and not receive. A chain keeps its handovers up to that
  person, and the people after them are released. The chain's new last person had agreed to give, so
  a plan may continue the chain from them. No other confirmed swap is ever lengthened.
- **Should a donor further along a broken swap keep their part of it?** If d and e are donors, and a
  withdraws from d -> a -> e -> f, then e and f are released, and the next plan may give e's item to
  someone else. The alternative is to keep e -> f confirmed, though e had agreed to give in a swap in
  which they also received.
- **Should confirming a cut chain as it stands end it?** It does, so a caller who confirms every swap
  of an unfinished plan can lose a continuation that a larger budget would have found. The alternative
  is to leave it open, and to end it by a separate call.
- **Is a circle the same swap when it's written from another of its people?** No. Once a -> b -> a is
  confirmed, b -> a -> b is refused as an overlap. The alternative is to accept it as a repeat.
- **How long may a chain be?** The spec has the user give only a longest circle, yet speaks of a
  chain's limit too. Chains have a limit of their own, which is the circle's unless it's given. Both
  count people, and a chain's donor is one of them.
- **May a donor receive?** Yes, if an offer names them as its receiver. They can then be in a circle,
  or in another donor's chain, instead of starting their own.
- **What is a weight?** A whole number from 0 to 2^32 - 1, so that totals are exact. A plan is worth
  the sum of the offers that it uses.

## Rules that must always hold
1. Unless I'm a donor, I give only if I also receive.
2. I take part at most once.
3. I'm only given an item that suits me, and never in a circle or chain that's longer than its limit.
4. Once my swap is confirmed, it stays as it is unless one of its own people withdraws.
5. Once I've withdrawn, I'm in no plan.
6. A plan is called best only if the search finished, and then no permitted plan is worth more.
7. A call never spends more steps than its budget.
8. If I'm a donor or in an offer, I can always withdraw.

## Other rules
- Names are compared byte for byte, so "Ann" and "ann" are two people.
- A limit below 2 isn't an error. It allows no swap of that kind.
- A listed swap that's worth 0 is planned if all of its people are otherwise free.
- The same calls in the same order always give the same plan. Which of two equally good plans that is
  can depend on the order of the offers.
- Plans and candidates write a circle from its first name in byte order. A confirmed circle stays as
  it was written.
- A plan that reaches its ceiling is still `unfinished` if some candidates weren't listed.
- A chain that a withdrawal has cut can no longer be continued once it's confirmed again, whether
  longer or as it stands. If only its donor is left, it's released.
- A withdrawal can't be undone, and repeating one is harmless.
