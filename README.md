# swaps
People who trade shifts, books or time slots rarely want exactly each other's, but a circle of three
or four may work. Tell this Stet package whose item suits whom, and it picks the most valuable set of
swaps in which nobody appears twice. If someone withdraws, it plans again around the swaps that are
already confirmed.

An **offer** says that one person's item suits another, and what that handover is worth. A **swap** is
a circle, in which everyone gives and receives, or a chain. A chain starts with a **donor**, who is
willing to give without receiving, and ends with someone who only receives. A **market** holds the
offers, the donors, and a limit on the length of each kind of swap.

## Make a plan
Create a program and add this package to it, where DIR is the full path of this folder.

```sh
stet new shifts tool empty
cd shifts
stet add DIR local/swaps
```

Put this in src/main.stet.

```stet
import local/swaps { Market, Offer }

fn main() {
  offers = [
    Offer { giver: "Ann", receiver: "Bo", value: 3 },  // Ann's item suits Bo.
    Offer { giver: "Bo", receiver: "Cy", value: 2 },
    Offer { giver: "Cy", receiver: "Ann", value: 4 },
    Offer { giver: "Dee", receiver: "Eli", value: 2 },
    Offer { giver: "Dee", receiver: "Fay" },  // The value is 1 unless it's given.
  ]

  var market = Market.new(offers, longest_circle: 3, donors: ["Dee"])
  for swap in market.plan().swaps { market.confirm(swap) }

  market.withdraw("Eli")
  plan = market.plan()
  Console.print("{plan.value}, {plan.quality}")
  for swap in plan.swaps { Console.print("{swap}") }
}
```

Run it with `stet run src/main.stet`. The circle stays, and Dee's item goes to Fay in place of Eli.

```text
10, best
Ann -> Bo -> Cy -> Ann
Dee -> Fay
```

To make a plan, the package lists the **candidates**, which are the new swaps that are possible now, and
searches for the best set of them within a budget. If it finishes, the plan's quality is `:best`.
Otherwise it's `:unfinished(ceiling)`, where the **ceiling** is a value that no plan can exceed.

## The calls
| Call | What it does |
|-|-|
| `Market.new(offers, longest_circle, donors, longest_chain)` | Makes a market. The limits count people, including a donor, and the chain's defaults to the circle's. Values are whole numbers from 0 to 4,294,967,295. An offer to oneself, or with two values, is refused. |
| `plan(budget)` | Returns the `swaps`, including the confirmed ones, their `value` and their `quality`. |
| `candidates(budget)` | Lists every candidate, or fails with `OutOfBudget`. |
| `confirm(swap)` | Keeps a swap in every later plan, until it's done or one of its people withdraws. |
| `mark_done(swap)` | Records that a swap took place, with its value now. It has to be written exactly as it's confirmed. Its people's offers end and they stop being donors, but they may come back. |
| `withdraw(person)` | Takes someone out for good, ends their offers and releases their circle. Their chain becomes a **cut chain**, which keeps the handovers before them and which a later plan may continue. A donor who is left alone is released. |
| `add_offers(offers)`, `add_donor(person)` | Add offers or a donor, for anyone who hasn't withdrawn. Adding an offer again changes its value, even in a confirmed swap. |
| `take_back(offers)` | Ends offers, each named by a `Handover { giver, receiver }`. It refuses one that isn't in the market, or that a confirmed swap uses. |
| `set_limits(longest_circle, longest_chain)` | Sets the limits that you give. If a confirmed swap would be too long, it refuses and names one. |
| `confirmed()`, `confirmed_for(person)`, `done()`, `limits()` | Return the confirmed swaps, the done ones with the oldest first, and the limits. |
| `offers()`, `donors()` | List the current offers and donors, in byte order. |
| `value_of(swap)`, `swap.handovers()` | Return a swap's value, or none if an offer is missing, and who gives to whom. |

A refused call says why, and changes nothing. swaps.stet lists the types of refusal. A change's time
depends on what it touches and not on the market's size, except when a full table has to grow. The
package saves nothing, so to restore a market, make it again and repeat its changes in order.

## Take care when you mark swaps
**Don't send a marking twice.** Swaps have no ids, so a late repeat of `mark_done` marks the same
people's next swap, if that's confirmed and written the same way.

**Mark a swap before anyone in it withdraws.** A withdrawal says that the swap didn't take place, so
`mark_done` then refuses it, and its other people are planned again. If it's too late, keep their items
out of later plans before you confirm anything else. Mark any cut chain that's left of the swap as done,
and then take back every offer to or from its other people. They can come back with new offers.

## The budget and its limits
A budget counts steps and not time, so the same calls always give the same answers. The default is a
billion steps, which usually takes up to a few seconds and a few hundred MB. Reading the offers once and
checking the plan aren't counted.

A million offers can cost much more. A plan for 500,000 people with two random offers each and a limit of
20 has taken 22 s, and over 30 s on another machine, where `candidates` took over 45 s. A million donors
with a receiver each took 1.6 GB. `candidates` needs more memory if the names are long.

The package is meant for short swaps, as the last of these plans from bench/main.stet shows. They have
the default budget, and random values from 1 to 100.

| People | Offers each | Limit | Result | Time |
|-:|-:|-:|-|-:|
| 300 | 10 | 3 | best | 0.2 s |
| 300 | 30 | 3 | 1% below its ceiling | 2 s |
| 10,000 | 20 | 4 | 8% below its ceiling | 3 s |
| 50,000, in groups of 20 | 3 | 4 | best | 0.4 s |
| 1,000 | 4 | 50 | 43% below its ceiling | 1 s |

- **The default budget is only tested to be enough for up to 8 people.** Much larger markets often
  finish, but nine donors who all suit each other, with limits of 9, have too many chains to list.
- **An odd group that can only pair off may not finish.** With a limit of 2, 15 people who all suit each
  other at 10, apart from one offer at 11, use the whole budget. Their plan of 141 is the best, but is
  called unfinished, with a ceiling of 150.
- **Raising a limit can make a plan much worse,** by leaving it unfinished.
- **A budget that's enough for `candidates` may not be enough for a best plan.**

People who are linked by offers form a **group**, and separate groups share the budget in three stages.
1. Listing the candidates may use a third of it. A group with too many to list is **crowded**, and keeps
   its shortest ones.
2. Searching may use the rest, or half of the rest if a group is crowded.
3. The crowded groups take turns, smallest first, with an equal share of what's left. Each tries again on
   its people who are left over, and at last gives them the first swaps that fit. The other groups'
   searches get whatever remains.

In the first two stages every group gets an equal share, whatever its size, and passes on what it doesn't
use. So if a third of an equal share would give a group its best plan alone, it gets as much in any
company.

## What's proved and what's only tested
The proofs are about calls that return or fail. None says that a call ends, or that it doesn't panic.

**Every plan is checked before you get it,** and `plan` panics rather than return a bad one. The check is
proved to pass only plans that follow these rules.
- Everyone but a donor gives only if they also receive.
- Nobody takes part twice, or after they've withdrawn.
- Every handover was offered, and no swap is over its limit.
- Every confirmed swap is there unchanged, except that a cut chain may be longer.
- A plan that's called best is worth the most that the search found possible.

**These are proved of planning.**
- A plan's value is the sum of the offers that it uses.
- A plan is called best only if every group's listing ran to its end, and so did every search. It's
  unfinished only if some work didn't fit in the budget, or in a third of it if a group was crowded.
- If no group was crowded, no choice among the listed candidates beats a best plan, or a ceiling.
- No call spends more than its budget. It pays for each offer that the listing considers following, for
  each round of a search, and for reading offers again.
- `candidates` fails only if its steps run out, and returns at most one name for each 100 steps.

**These are proved of changes.**
- A change is refused only for a true reason, and then leaves the market exactly as it was.
- `confirm` accepts a swap of two or more people exactly when it follows the first three rules for
  plans, and breaks no confirmed swap.
- No call breaks a confirmed swap whose people all remain, or changes the record of a done one.
- Anyone who has ever been a donor or in an offer can withdraw, and nothing undoes that.
- Each change does what the table says to the offers, donors, limits and swaps, and leaves the others
  alone. A new market has exactly the offers, donors and limits that it was given.
- An offer that has ended isn't kept, and comes back only if it's added again.

**These are only tested,** mostly against an exhaustive search of small random markets.
- The candidates are all the permitted swaps, each listed once with its true value. That no permitted
  plan beats a best one rests on this.
- The search's plans pass the check, and the ceiling is true when a group was crowded.
- The budget is shared as described, and the default is enough for up to 8 people.
- Giving out the first swaps that fit is paid for, and leaves none over unless the budget runs out.
- `offers()` lists, and `take_back` finds, every offer that hasn't ended. Offers and donors come in order.
- Changes stay fast in large markets, and a separate project that makes every call can be released.

Nothing is proved about how near an unfinished plan comes to the best. Time and memory are only measured.

To work on the package itself, start with AGENTS.md.
