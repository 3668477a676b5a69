# Reviews

## 2027-01-08, at 46a0c4f
**No bug found.** These were tried through a caller that isn't committed:
- 6,000 random series of 40 calls, on up to 15 people, against a new exhaustive model. They had every kind
  of change, limits from 0 to 2^56, values from 0 to 2^32 - 1, ties, and empty or look-alike names. The
  model agreed on what's refused, on the state and the candidates, and on 312,040 plans at budgets from 0 up.
- Planted best plans, crowds in which everyone ties, one huge value among small ones, and raising one
  limit at a time.
- Markets of a million offers, a ring of 200,000, names of 1,000 bytes, and 400,000 chains that were
  confirmed, cut and done. Nothing panicked, and no call took over 20 s.
- The README's example, in a new project that adds the package.

### For the owner to decide
README.md or NOTES.md allows each of these, but they could hurt a user. Budgets are the default unless
one is given.

1. **Raising a limit can make the plan much worse.** Take 40 people, p0 to p39, who all suit each other
   at 1, except that p0 -> p1 -> p2 -> p3 -> p0, and each later four, are worth 100 an offer. The first 20
   are donors. With circles of 4 and chains of 3, the plan is worth 4,000 and is best. After
   `set_limits(longest_chain: 4)` it's worth 2,416, though the earlier plan is still permitted. It says
   `:unfinished(4000)`, and three times the budget finds 4,000.
2. **A crowd can spoil the plan of a group that has nothing to do with it.** Ann>Bo, Bo>Cy and Cy>Ann at
   1,000, with Bo>Ann at 1, get their circle, worth 3,000. Put before them the offers of 160 others who all
   suit each other at 1. With a limit of 3, the plan is then 1,161, `:unfinished(3160)`. With the trio's
   offers first it's 3,160. Should each separate group have its own share of the listing?
3. **A busy board may never be able to lower a limit** (the open question in NOTES.md). With one circle of
   three confirmed, a limit of 2 is refused. Plans go on offering circles of three, another is confirmed,
   and when the first is done the limit is refused again. The caller has to hold those swaps back itself.
4. **A limit that's lowered for a while can end a cut chain for good.** Dee is a donor, with Dee>Ann 2,
   Ann>Bo 2 and Ann>Cy 5. Confirm Dee -> Ann -> Bo, withdraw Bo, and set the chain limit to 2. Confirm the
   plan's swaps, as the README's example does, and set the limit back to 3. The best plan stays at 2, and
   Dee -> Ann -> Cy, worth 7, is refused with "Dee would take part twice". The rule that confirming ends
   a cut chain was settled before limits could change.
5. **Withdrawn people's offers can cost others their swaps.** Four shifts of 30, each suiting all of the
   next, are all served with a limit of 4 and a budget of 20 million. If 800 others who all suited each
   other have withdrawn, only 4 of the 120 are, and the plan is unfinished. That such offers cost steps
   is settled, but they pile up on a running board, and can't be taken back.
6. **A million offers can cost more than the README's 11 s or 1 GB.** 500,000 people with two random
   offers each and a limit of 20 took 19 s. A million donors, each with a receiver of their own, took 1.8 GB.

## 2027-01-08, at 3f55809
A second review, of what the first didn't try. **One bug found.**

### Bug: a program that calls `take_back` can't be released
Make a project with `stet new DIR tool`, empty its src/ and test/, and add this package as README.md says.
Put this in src/main.stet:

```stet
import local/swaps { Handover, Market, Offer }

fn main() {
  var market = Market.new([Offer { giver: "Ann", receiver: "Bo" }], longest_circle: 3)
  market.take_back([Handover { giver: "Ann", receiver: "Bo" }])
  Console.print("{market.offers().size}")
}
```

- **The right answer:** `stet release` builds it. SPEC.md asks for "a package that other programs import",
  `take_back` is one of its calls, and the program has no claim or `must` line of its own.
- **What happened:** `stet build` works and the program prints 0, but `stet release` exits with 1:

  ```
  deps/local.swaps/src/offer_edits.stet:39: not proved: the proof obligation on proofs/market.stet:36 isn't proved. …
    It couldn't prove `person.size <= 1 << 48` for `ledger.booking_of(person)` (proofs/market.stet:36).
  …
  The release wasn't built.
  release: FAILED: the claim at deps/local.swaps/src/offer_edits.stet:39 isn't proved.
  ```

  The program's `stet prove` fails too, even with `--thorough`, and so does `stet release --lib js` of
  another caller of `take_back`. Programs that make the other changes do release.
- **It shows only in the importing project.** The package's own `stet release` passes, and so does the
  program's `stet prove deps`. With the package as it was at 1a71abf, the same program releases. All of
  this is with stet 20270105-b000e3838.

### What else was tried
None of these gave a wrong answer or a panic. The caller isn't committed.
- 3,000 sparse markets of 16 to 70 people, with long limits, and half with a cut chain. Their 514,459
  candidates matched a separate listing, and no plan beat the ceiling from any of seven budgets.
- 150 series of calls in native, development, JavaScript and WebAssembly builds. All four gave the same
  answers, byte for byte.
- About 70 markets shaped like real boards: time slots, rotating shifts, a few popular items, everyone
  wanting an earlier slot, teams of odd size, and near ties. No plan took over 4 s at the default budget.
- Planted pairs among up to 100,000 people, and a board that ran for 2,000 rounds of offers and done swaps.

### For the owner to decide
README.md or NOTES.md allows each of these, but they could hurt a user.

1. **A small market of pairs may not get a best plan.** Take 15 people who all suit each other at 10, with
   one offer at 11, and a limit of 2. The default budget runs out after 3 s, at 141, `:unfinished(150)`,
   though 141 is the best. With 21 people, p0 to p20, and each offer to pN worth 100 + N, twenty times the
   budget takes 57 s and 1.7 GB, and is still unfinished. README.md lists as tested that the default is
   enough for "a small market", and doesn't say how small.
2. **A withdrawal just before `mark_done` loses a swap that took place.** With Ann>Bo 2, Bo>Cy 2, Cy>Ann 2
   and Cy>Bo 1, confirm the circle of three. The items change hands, and Ann withdraws before it's marked.
   `mark_done` is then refused, and the plan is Bo -> Cy -> Bo, with items that they no longer have. The
   swap can't be confirmed again, so only replaying the market in another order can record it.
3. **A late repeat of `mark_done` marks the next swap.** Confirm and mark Ann -> Bo -> Ann. They offer
   again, and the same circle is confirmed. If the first marking is now sent again, it records the new
   swap as done, for good, and ends their offers. Swaps have no ids, so the caller has to drop repeats.
4. **`confirmed()` doesn't say which chains are cut.** Dee is a donor, with Dee>Ann 2, Ann>Bo 2 and
   Ann>Cy 5, and the limits are 3. Confirm Dee -> Ann -> Bo, and withdraw Bo: the best plan is worth 7. A
   market that's rebuilt with the same offers, donors, limits and confirmed swaps has a best plan of 2.
   README.md does say to restore by repeating every change, but for a running board that list only grows.
