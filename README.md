# survival

This Stet package estimates how long things last, such as subscriptions, machine parts or support
tickets, while many of them are still going. You say when each item was watched and how it ended, if
it did. The package tells you the chance of lasting to each age, the median lifetime, the share
that ends in each way, and whether groups differ.

## Getting started
Make a program, and add the package to it.

```sh
stet new plans tool empty
cd plans
stet add PATH_TO_THIS_FOLDER local/survival
```

Put this in src/main.stet, and run it with `stet run src/main.stet`.

```stet
import local/survival { Curve, Group, Item }

fn main() {
  // Each item has an entry time, an exit time and an outcome.
  basic = [
    Item(0, 2, :ended("canceled")),
    Item(0, 2, :withdrawn),  // Still subscribed when last seen, at 2 months.
    Item(0, 5, :ended("card failed")),
    Item(0, 9, :ended("canceled")),
    Item(3, 12, :withdrawn),  // Already 3 months old when the records began.
  ]

  family = [Item(0, 7, :ended("canceled")), Item(0, 10, :withdrawn), Item(0, 12, :withdrawn)]

  curve = Curve(basic)
  for row in curve.rows {
    Console.print("{row.counts.time}: {row.counts.at_risk} at risk, survival {row.survival.value}")
  }

  Console.print("{curve.median()}")  // 5
  Console.print("{Curve(family).median()}")  // not reached

  if curve.at(6)?.band is some(band) {
    Console.print("{band.low.to_fixed(2)} to {band.high.to_fixed(2)}")  // 0.06 to 0.84
  }

  for kind, shares in survival.cumulative_shares(basic) {
    if shares.at(12) is some(share) { Console.print("{kind}: {share.value}") }  // 0.5 and 0.25
  }

  groups = [Group { name: "basic", items: basic }, Group { name: "family", items: family }]
  Console.print("p = {survival.compare(groups).p_value.to_fixed(2)}")  // p = 0.30
}
```

There are three more examples, which you can run from this folder with `stet run`. demo/main.stet
prints full tables, demo/outlook.stet asks how long an old pump has left, and demo/strata.stet
compares two plans region by region.

## Describing your items
- **Times are ages, not dates.** Count whole numbers of one unit from the start of each item's own
  life. For fractions, choose a smaller unit.
- **An item that hasn't ended is `:withdrawn`** at the age when it was last seen.
- **An entry after 0 is late.** Use one when you'd never have heard of the item if it had ended by
  that age.
- **An item is at risk up to and including its exit,** from 0 or from just after a late entry.
- **If late items can end on their first recorded day,** add 1 to every item's exit, late or not. A
  time of `t + 1` then means the end of day `t`. Don't take 1 from the entries instead, since an
  entry of 0 isn't late.
- **To compare like with like, give each item a stratum,** such as its region. Put each
  `StratifiedItem { stratum, item }` in a `StratifiedGroup { name, items }`. A stratum's label is
  matched exactly and can be empty, and a group needn't have items in every stratum.

## The calls
| Call | What it gives |
|-|-|
| `Item(entry, exit, outcome)` | It makes an item. It fails with `InvalidItem` if a time is negative, the exit is before the entry, or a late item exits as it enters. |
| `RiskTable(items)` | Its `rows` have the `time`, `at_risk`, `ended`, `withdrawn` and `entered_late` of each exit or late entry. `at(time)` gives those for any moment, and `item.is_at_risk(time)` says who is counted. |
| `Curve(items, confidence)` | This is the Kaplan-Meier curve, for all kinds of ending. Its `rows` have those `counts`, and the `survival` beyond their time. |
| `curve.at(time)` | This is the chance of lasting beyond that time. |
| `curve.median()` | This is `:reached(time)` for the first time that survival is one half or less, or else `:not_reached`. |
| `curve.median_interval()` | Its `low` and `high` are the first times that the band's lower and upper edges are one half or less. A drop to 0 has no band, and can start the interval but can't end it. |
| `curve.outlook(age)` | This is the `Curve` for an item that has outlasted that age. It's none if the age is negative, or no item exits after it. |
| `cumulative_shares(items, confidence)` | It maps each kind of ending, in order, to its Aalen-Johansen curve. That has `rows` for those endings, and its `at(time)` is the chance of having ended that way by then. |
| `compare(groups, kind)` | It gives each group's `observed` and `expected` endings, and the log-rank `chi_square`, `degrees_of_freedom` and `p_value`. |
| `compare_stratified(groups, kind)` | Its `overall` is like `compare`'s result. Its `strata` are in the order of their `label`, and list the `groups` with items there, each with its `position`, `name`, `observed` and `expected`. |
| `hazard_ratios(groups, reference, kind, confidence)` | It gives each group's `name`, and its Mantel-Haenszel `ratio` and `interval` against `groups[reference]`. |
| `hazard_ratios_stratified(groups, reference, kind, confidence)` | It gives the same for groups with strata. |

`confidence` is 0.95 if you leave it out. One that isn't strictly between 0 and 1 panics, so check
one from outside with `Confidence.of(x)`. Every ending counts unless you name a `kind`. The others
are then treated as withdrawals, so that compares the kind's rates and not its shares. Groups are
listed in the order given, and their positions count from 0.

Items and results can be compared with `==`. Two curves, outlooks included, are equal just when both
their rows and their confidence are. The confidence is a private field, so a pattern for a curve is
`Curve { rows, .. }`.

## Reading the answers
**Each chance is an `Estimate`,** with a `value`, a `standard_error` (Greenwood's, or for a share
the delta method's) and a log-log `band`. A band holds at each time by itself, and not for the whole
curve at once. A value of 0 or 1 has no band.

**A curve doesn't guess.** Before its first row, survival is 1 and every share is 0. Beyond the last
exit, `at` returns none for both, unless survival has reached 0. With no items, there are no rows,
and `at` is always none.

**With late entry, look at `at_risk`.** The curves are flat wherever nobody is at risk. If all of a
few early items end, survival is 0 from then on, however many enter later. To start from an age that
you have enough data for, ask for the outlook at that age. For shares or a comparison, leave out the
items that exit by then, and raise earlier entries to it.

**An outlook counts its times from its age,** and is at the curve's confidence. It comes from just
the endings after that age, so one at exactly that age is in the past. Its chance is the curve's
later value divided by its value at the age. If the curve is already 0 there, the outlook starts
afresh from 1, and falls with the endings of items that enter later.

**A comparison needs evidence.** It fails with `CannotCompare` if there are fewer than two groups,
or if no ending in any stratum says anything about them. A group only adds a degree of freedom if
it's at risk beside another, in the same stratum, at an ending. The p-value is the usual chi-square
approximation, which is rough when endings are few.

**A hazard ratio of 2 means ending at twice the reference's rate.** One ratio misleads if the effect
changes with age, so look at the curves too. Asking for ratios only fails, with
`CannotEstimateRatios`, if there are fewer than two groups, or else if there's no group at
`reference`. The reference's own ratio is always `:finite(1.0)`, with no interval. Each other one
comes from just that group and the reference, at the times when both are at risk in one stratum.

| Endings at those times | `ratio` | `interval` |
|-|-|-|
| In both | `:finite(x)` | `low` and `high`, unless all those at risk ended at each such ending's time, or `high` is too large for a float |
| Only in the reference | `:finite(0.0)` | none |
| Only in the group | `:unbounded` | none |
| In neither | `:unknown` | none |

## Speed and precision
- A million items take under a second for a curve, or for a comparison of ten groups. An outlook
  takes about as long as its curve, or less. A chance that misses one half by less than about 1e-15
  can add a quarter of a second to either.
- A million items in two groups take about half a second to compare, or for their ratios, in ten
  strata. They take about a second in 500,000 matched pairs.
- A comparison's time grows with the number of items times the number of groups. Its last step takes
  time that grows with the cube of the number of groups, and memory that grows with the square.
  That's about 10 seconds and 130 MB for 4,000 groups.
- Ratios take time for each of the reference's endings, once for each other group.
- With about a million items or fewer, a share's standard error is within 0.1% of the delta method's
  exact value, however near to 1 the share is. One under about 1e-154 loses its digits.

NOTES.md has the finer rules, and the formula for the ratios.

## What's proved
The proofs hold for every input, and assume the claims of Stet's own libraries.

- **The counts are right.** Every number in a risk table, at any moment, is what counting the items
  one by one would give. The rows are at just the exits and late entries, and they reconcile from
  the first to the last. An item is at risk at its exit, even if it's withdrawn. A curve has the
  same counts, and the order of the items changes neither, even in the last digit.
- **Survival follows from the counts.** Each value is the one before it times the fraction of those
  at risk that didn't end, apart from rounding. It stays between 0 and 1, never rises, and falls
  only at an ending. It falls at every ending, for up to 10 million items at risk and 20 million
  rows, while it's at least 1e-50.
- **Lookups and medians agree with the rows.** `at` gives the last row at or before that time, and
  is none just as described above. The median and its interval are the first times that the table of
  calls names. Equal curves give the same answer to every question.
- **Outlooks are curves too,** so they have those rules for survival, lookups and medians. There's
  one just when an item exits after an age that isn't negative. It starts from 1, has the right
  counts for each later exit, and doesn't depend on the items that exit by then.
- **Shares have the right rows.** Each kind that occurs has a curve, with the right counts at just
  the times of its endings. A share never falls and stays between 0 and 1, since the code holds it
  to both against rounding.
- **Comparisons list the right groups and endings.** The names, positions and `observed` are right,
  in total and in each stratum. Each item is put in its own stratum and group, and naming a `kind`
  takes none out of those at risk. `too_few_groups` comes just when there are fewer than two.
- **Ratios are of the right sort.** Each is above 0, 0, unbounded or unknown as the table says, and
  the reference's is 1. Only another group's that's above 0 can have an interval, and the ratio and
  `high` are finite. The calls fail just as described.
- **No call panics,** given a valid confidence, unless it runs out of memory or stack. The exception
  is that both comparisons check on every call that their statistic is finite. No input is known to
  fail that check.

## What's only tested
The tests use a leukemia trial's published results, worked cases of up to a million items, plain
formulas on generated items, and simulations in which 95% bands have to hold the truth 95% of the
time.

- The sizes of shares, standard errors, bands, ratios and their intervals are only tested. So are a
  comparison's `expected`, `chi_square`, `degrees_of_freedom` and `p_value`. Shares and their
  standard errors have to match 11 digits of a far more precise model, on up to 3,000 items.
- Tests check when a comparison fails with `no_evidence`, and when a ratio above 0 has no interval.
- They check that a band or an interval is at the confidence that you asked for and holds its
  estimate, that a band stays between 0 and 1, and that `low` and `expected` are finite.
- They check that the shares and survival add up to 1, that the kinds are in order, and that an
  outlook's chance is the quotient above.
- They check that a curve's rounding stays small, and never changes its median.
- They check that a statistic or a ratio's size never compares items from different strata, and that
  a stratum with just one group changes neither.
- They check to the last digit that one stratum gives the same answers as none, and that the order
  of the items or the groups changes no share, comparison or ratio.
- They check the rule for `==`, and that programs which import the package can be proved and
  released.
