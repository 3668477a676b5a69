# swaps
People who trade shifts, books or time slots rarely want exactly each other's, but a circle of three
or four may work. Tell this package whose item suits whom, and it picks the most valuable set of
short circles, and of chains that a donor starts, in which nobody appears twice. If someone
withdraws, it replans around the swaps that are already confirmed. A market can keep running as offers
come and go, as swaps are done, and as its limits change.

Add it to your program with `stet add DIR local/swaps`, where DIR is this folder.

```stet
import local/swaps { Market, Offer }

fn main() {
  offers = [
    Offer { giver: "Ann", receiver: "Bo", value: 3 },  // Ann's item suits Bo.
    Offer { giver: "Bo", receiver: "Cy", value: 2 },
    Offer { giver: "Cy", receiver: "Ann", value: 4 },
    Offer { giver: "Dee", receiver: "Eli", value: 2 },
    Offer { giver: "Dee", receiver: "Fay" },  // The value is 1 unless it's given.
  ]

  var market = Market.new(offers, longest_circle: 3, donors: ["Dee"])
  for swap in market.plan().swaps { market.confirm(swap) }

  market.withdraw("Eli")
  plan = market.plan()
  Console.print("{plan.value}, {plan.quality}")  // 10, best
  for swap in plan.swaps { Console.print("{swap}") }  // Ann -> Bo -> Cy -> Ann, and Dee -> Fay
}
```

demo/main.stet is a longer example, which `stet build demo/main.stet -o tmp/demo` builds.

| Call | What it does |
|-|-|
| `Market.new(offers, longest_circle, donors, longest_chain)` | Both limits count people, including a chain's donor, and the chain's defaults to the circle's. It refuses an offer to oneself, or one that's given two values. |
| `plan(budget)` | Returns the `swaps` (with the confirmed ones), their total `value`, and a `quality`. That's `:best` if the search finished. Otherwise it's `:unfinished(ceiling)`, and no plan is worth more than the ceiling. |
| `candidates(budget)` | Lists every new swap that's possible now, or fails with `OutOfBudget`. |
| `confirm(swap)` | Keeps a swap in every later plan until it's done, or fails with a `Refusal` that says why not. |
| `withdraw(person)` | Takes someone out for good, or fails with `UnknownPerson`. The offers to and from them end, as if taken back. Their circle is released. Their chain keeps the handovers before them, and the next plan may continue it. |
| `add_offers(offers)` | Adds offers, and any new people in them. An offer that stands takes the new value. It fails with a `BadOffer`, as `Market.new` does, or with `WithdrawnPerson`. |
| `add_donor(person)` | Makes a new or known person a donor, or fails with `WithdrawnPerson`. |
| `take_back(offers)` | Ends offers, each named by a `Handover { giver, receiver }`. It fails with a `CantTakeBack`, which is `:not_standing` or `:in_confirmed_swap`. |
| `mark_done(swap)` | Records that a swap has taken place, and takes it out of the confirmed swaps and later plans. Its people's offers all end, and they stop being donors, but they may come back. It fails with `NotConfirmed` unless the swap is written exactly as it's confirmed now. |
| `set_limits(longest_circle, longest_chain)` | Sets either limit or both, as in `set_limits(longest_chain: 4)`. One that isn't given stays as it is. It fails with `ConfirmedTooLong` if a confirmed swap would be over its new limit, and names one such `swap`. The limit can drop once those swaps are done, or withdrawals have released or shortened them. |
| `limits()` | Returns the `Limits { longest_circle, longest_chain }` that candidates, plans and confirmations go by now. |
| `confirmed()`, `confirmed_for(person)` | Return what's confirmed now. |
| `done()` | Lists each `DoneSwap`, oldest first: the `swap`, and its `value` when it was marked. |
| `offers()`, `donors()` | List the offers that stand, by giver and then receiver, and the donors. Both are in byte order, and leave out people who have withdrawn. |
| `value_of(swap)` | Adds up the offers that a swap uses, or returns none if one of them doesn't stand. |
| `swap.handovers()` | Lists who gives to whom. |

A refused call changes nothing, even if the rest of its list was good. A change's time depends on the
offers and people that it touches, and not on the market's size, except when a full table has to grow.
Adding 200,000 offers one at a time, and then confirming and marking 10,000 swaps, takes under 0.3 s.
Setting a limit reads one entry for each different kind and length among the confirmed swaps.

The package does no input or output. To restore a market, make it again and repeat its changes in order.

## Mark a swap before anyone in it withdraws
The market can't know whether items have changed hands, so a withdrawal says that the person's confirmed
swap didn't take place. `mark_done` then refuses that swap, and its other people are planned again. So
once a swap has taken place, call `mark_done` first, and `withdraw` afterwards.

If it's too late, the swap can't be recorded, but you can keep the others' items out of later plans. Do
this before you confirm anything else, since an offer in a confirmed swap can't be taken back:
1. If the start of a chain is still confirmed, mark it as done as it stands.
2. `take_back` every offer to or from the swap's other people. `offers()` lists them.

Those people can come back with new offers, which they couldn't if you withdrew them too.

## The budget
A budget counts steps and not time, so a call always gives the same answer. The default is a billion
steps, which usually takes up to a few seconds and a few hundred MB. Markets of a million offers have
taken 17 s or 1.5 GB, and `candidates` needs more memory if the names are long. Reading the offers
once, and checking the plan, aren't counted. Offers that no longer stand cost nothing.

The default budget is tested to be enough for a best plan in markets of up to 8 people, with crowds,
ties, donors and limits of any length. Much larger markets often finish too, but that isn't promised: nine
donors who all suit each other, with limits of 9, have too many chains to list.

**An odd group that can only pair off may not finish.** Take 15 people who all suit each other at 10, with
one offer at 11, and a limit of 2. They use the whole budget, and their plan of 141 is unfinished with a
ceiling of 150, though 141 is the best.

A group of people is separate if no standing offer links it to anyone else. A plan shares its budget
among the separate groups in three stages:
1. Listing the candidates may use a third of the budget.
2. Searching among them may use the rest, or half of the rest if some group had too many to list.
3. The groups that had too many try again, in order of how few offers they have. Each may use an equal
   share of what's left at its turn. The other groups' searches then get whatever remains.

In each of the first two stages every group gets an equal share, whatever its size, and what it doesn't
use goes to the groups that need more. So if a third of an equal share would give a group its best plan
alone, it gets swaps worth as much in any company, whatever the order of the offers.

These are from bench/main.stet, with the default budget and random values from 1 to 100.

| People | Offers each | Limit | Result | Time |
|-:|-:|-:|-|-:|
| 100 | 10 | 3 | best | 0.1 s |
| 300 | 10 | 3 | best | 0.2 s |
| 300 | 30 | 3 | 1% below its ceiling | 2 s |
| 1,000 | 20 | 4 | 4% below its ceiling | 2 s |
| 10,000 | 20 | 4 | 8% below its ceiling | 3 s |
| 50,000, in groups of 20 | 3 | 4 | best | 0.4 s |
| 1,000 | 4 | 50 | 43% below its ceiling | 1 s |

It's meant for short swaps, as the last row shows. When a group has too many candidates to list, it
plans with the shortest ones, and then tries again on the people who are left over. If that finds
nothing, or the group is down to its share of the budget's last fifth, it gives the rest the first swaps
that fit.

## What's proved, checked and tested
The proofs are about calls that return or fail. None says that a call ends, or that it doesn't panic.
A plan is made by listing the candidates, and then searching among them.

**Checked on every call to `plan`,** which panics rather than return a plan that breaks a rule. The
checks are proved to let through only plans in which:
- everyone but a donor gives only if they also receive
- nobody takes part twice, and nobody who has withdrawn takes part
- every handover was offered, and no circle or chain is over its limit, as `limits()` reads it now
- every confirmed swap is there unchanged, except that a chain that a withdrawal cut may be longer
- the value is the most that the search found possible, if the plan is called best.

**Proved of a market:**
- `Market.new` refuses offers exactly when one is to its own giver or has two values.
- `confirm` accepts a swap of two or more people exactly when it follows the first three rules above and
  breaks no confirmed swap. Everyone outside the swap is left as they were.
- Any change that's refused leaves the market exactly as it was, and gives a true reason.
- Everyone who has ever been a donor or in an offer can always withdraw. Nobody else can, and no call
  undoes a withdrawal.
- A withdrawal releases the person's whole circle. In a chain it keeps the handovers before them, and
  releases the people after them and a donor who is left alone. That cut chain may be continued, until
  it's confirmed again or done. Nobody else's swap changes.
- A withdrawal ends every offer to or from the person, and no other. The market keeps no offer that has
  ended, so a plan has none to read or pay for.
- No call breaks a confirmed swap whose people all remain. It stays until it's recorded as done.
- `add_offers`, `add_donor`, `take_back` and `mark_done` are refused only for the reasons in the table,
  and always for those (but see below on which offers stand). The first three change just the offers or
  the donor that they name, and no confirmed swap.
- `mark_done` records the swap with its value at that moment, and no call changes a record. It leaves
  the swap's people with no confirmed swap and no offer, and not as donors. Other swaps, offers and
  donors stay. Only `add_offers` brings an offer back, so they're in no later swap without a new one.
- `set_limits` is refused exactly when a confirmed swap would be over its new limit. Otherwise `limits()`
  then reads what was given, and the old limit for one that wasn't. It changes no offer, donor,
  withdrawal, confirmed swap or done swap, and no other call changes a limit.
- `offers()` gives each offer's latest value, and has none that was taken back, or that a withdrawal or a
  done swap ended.
- `donors()` holds exactly the donors who remain.
- `confirmed()` lists each confirmed swap once, and they all follow the rules.

**Proved of a plan:**
- Its `value` is the sum of the offers that it uses.
- It's called best exactly when the listing was complete, and every search among the candidates
  finished.
- It's unfinished only if some work didn't fit in the budget, or in a third of it if the listing was
  cut short. So a budget that's enough for `candidates` may not be enough for a best plan.
- If the listing was complete, no other choice among the listed candidates beats a best plan, or an
  unfinished plan's ceiling. That the list is right is only tested.

Nothing is proved about how near an unfinished plan comes to the best. Raising a limit can turn a best
plan into an unfinished one that's worth much less.

**Proved of the budget:**
- `plan` and `candidates` never pay more steps than they were given, and `candidates` fails exactly when
  its next payment would exceed them.
- The listing pays for each offer that it considers following, and at least 100 steps for each person in
  each candidate that it keeps. `candidates` returns at most one name for each 100 steps of its budget.
- Each round of the search first pays at least 8 steps for each person in each candidate that it still
  considers.
- Trying again on the people left over first pays at least 30 steps for each offer that it reads. So
  does filling in, which gives the rest the first swaps that fit.

**Only tested,** mostly against exhaustive search on small random markets, before and after
every kind of change:
- The candidates are all the permitted swaps, each listed once and with its true value. "No permitted
  plan beats a best one" rests on this, and so does a plan's making full use of a higher limit.
- The ceiling is true when the listing was cut short.
- The search's plans pass the checks.
- How the budget is shared: a small group gets as much beside crowds as alone, pays to read only its own
  offers, and can use the shares that others don't.
- The default budget is enough to list the candidates of up to 8 people, and to find their best plan. The
  proofs would allow a call that charged too much for its work, and so always ran out.
- Which offers stand: `offers()` lists, and `take_back` finds, every offer that hasn't ended.
- Filling in pays for the offers that it reads, and leaves no swap among the people who are still free
  unless the budget runs out.
- `offers()` and `donors()` are in byte order, with no repeats.
- Changes stay fast in a large market, for a person with very many offers, beside a very long swap,
  and among very many confirmed swaps.
- A separate project that makes every call can be released, with none of the package's claims to prove.

How much time and memory a step takes is only measured.
