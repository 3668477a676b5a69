# Reviews

## 2027-01-08, at 46a0c4f
**No bug found.** These were tried through a caller that isn't committed:
- 6,000 random series of 40 calls, on up to 15 people, against a new exhaustive model. They had every kind
  of change, limits from 0 to 2^56, values from 0 to 2^32 - 1, ties, and empty or look-alike names. The
  model agreed on what's refused, on the state and the candidates, and on 312,040 plans at budgets from 0 up.
- Planted best plans, crowds in which everyone ties, one huge value among small ones, and raising one
  limit at a time.
- Markets of a million offers, a ring of 200,000, names of 1,000 bytes, and 400,000 chains that were
  confirmed, cut and done. Nothing panicked, and no call took over 20 s.
- The README's example, in a new project that adds the package.

### For the owner to decide
README.md or NOTES.md allows each of these, but they could hurt a user. Budgets are the default unless
one is given.

1. **Raising a limit can make the plan much worse.** Take 40 people, p0 to p39, who all suit each other
   at 1, except that p0 -> p1 -> p2 -> p3 -> p0, and each later four, are worth 100 an offer. The first 20
   are donors. With circles of 4 and chains of 3, the plan is worth 4,000 and is best. After
   `set_limits(longest_chain: 4)` it's worth 2,416, though the earlier plan is still permitted. It says
   `:unfinished(4000)`, and three times the budget finds 4,000.
2. **A crowd can spoil the plan of a group that has nothing to do with it.** Ann>Bo, Bo>Cy and Cy>Ann at
   1,000, with Bo>Ann at 1, get their circle, worth 3,000. Put before them the offers of 160 others who all
   suit each other at 1. With a limit of 3, the plan is then 1,161, `:unfinished(3160)`. With the trio's
   offers first it's 3,160. Should each separate group have its own share of the listing?
3. **A busy board may never be able to lower a limit** (the open question in NOTES.md). With one circle of
   three confirmed, a limit of 2 is refused. Plans go on offering circles of three, another is confirmed,
   and when the first is done the limit is refused again. The caller has to hold those swaps back itself.
4. **A limit that's lowered for a while can end a cut chain for good.** Dee is a donor, with Dee>Ann 2,
   Ann>Bo 2 and Ann>Cy 5. Confirm Dee -> Ann -> Bo, withdraw Bo, and set the chain limit to 2. Confirm the
   plan's swaps, as the README's example does, and set the limit back to 3. The best plan stays at 2, and
   Dee -> Ann -> Cy, worth 7, is refused with "Dee would take part twice". The rule that confirming ends
   a cut chain was settled before limits could change.
5. **Withdrawn people's offers can cost others their swaps.** Four shifts of 30, each suiting all of the
   next, are all served with a limit of 4 and a budget of 20 million. If 800 others who all suited each
   other have withdrawn, only 4 of the 120 are, and the plan is unfinished. That such offers cost steps
   is settled, but they pile up on a running board, and can't be taken back.
6. **A million offers can cost more than the README's 11 s or 1 GB.** 500,000 people with two random
   offers each and a limit of 20 took 19 s. A million donors, each with a receiver of their own, took 1.8 GB.
