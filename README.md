# survival

A Stet package that estimates how long things last, such as subscriptions, machine parts or support
tickets, while many of them are still going. It gives at-risk tables, Kaplan-Meier curves with
confidence bands, medians, the outlook at any age, the cumulative share of each kind of ending, and
log-rank comparisons and hazard ratios, with or without strata.

Add it to your program with `stet add PATH_TO_THIS_FOLDER local/survival`, and then:

```stet
import local/survival { Curve, Group, Item }

fn main() {
  // Each item has an entry time, an exit time and an outcome.
  basic = [
    Item(0, 2, :ended("canceled")),
    Item(0, 2, :withdrawn),  // Still subscribed when last seen, at 2 months.
    Item(0, 5, :ended("card failed")),
    Item(0, 9, :ended("canceled")),
    Item(3, 12, :withdrawn),  // Already 3 months old when the records began.
  ]

  family = [Item(0, 7, :ended("canceled")), Item(0, 10, :withdrawn), Item(0, 12, :withdrawn)]

  curve = Curve(basic)
  for row in curve.rows {
    Console.print("{row.counts.time}: {row.counts.at_risk} at risk, survival {row.survival.value}")
  }

  Console.print("{curve.median()}")  // 5
  Console.print("{Curve(family).median()}")  // not reached

  if curve.at(6)?.band is some(band) {
    Console.print("{band.low.to_fixed(2)} to {band.high.to_fixed(2)}")  // 0.06 to 0.84
  }

  for kind, shares in survival.cumulative_shares(basic) {
    if shares.at(12) is some(share) { Console.print("{kind}: {share.value}") }  // 0.5 and 0.25
  }

  groups = [Group { name: "basic", items: basic }, Group { name: "family", items: family }]
  Console.print("p = {survival.compare(groups).p_value.to_fixed(2)}")  // p = 0.30
}
```

demo/main.stet is a longer example that prints full tables. Build it with
`stet build demo/main.stet -o tmp/demo`.

## Describing your items
- **Times are ages, not dates.** Count whole numbers of one unit from the start of each item's own
  life. For fractions, choose a smaller unit.
- **An item that hasn't ended is `:withdrawn`** at the age when it was last seen.
- **An entry after 0 is late.** Use one when you'd never have heard of the item if it had ended by
  that age.
- **An item is at risk up to and including its exit,** from 0 or from just after a late entry.
- **If late items can end on their first recorded day,** add 1 to the exit of every item, late or
  not, and leave the entries as they are. A time of `t + 1` then means the end of day `t`, in lookups
  and in results. Don't take 1 from the entries instead, since an entry of 0 isn't late.

## The calls
| Call | What it gives |
|-|-|
| `Item(entry, exit, outcome)` | An item. It fails with `InvalidItem` if a time is negative, the exit is before the entry, or a late item exits as it enters. |
| `RiskTable(items)` | `rows`, with the `time`, `at_risk`, `ended`, `withdrawn` and `entered_late` for each exit or late entry. `at(time)` gives those for any moment, and `item.is_at_risk(time)` says who they are. |
| `Curve(items, confidence)` | `rows`, each with those `counts` and the `survival` beyond its time. Every kind of ending counts. |
| `curve.at(time)` | The chance of lasting beyond that time. |
| `curve.median()` | `:reached(time)` for the first time that survival is one half or less, or `:not_reached`. `median_interval()` gives a `low` and a `high` for it. |
| `curve.outlook(age)` | The curve for an item that has outlasted that age, with times that count on from then. See below. |
| `cumulative_shares(items, confidence)` | A Map from each kind of ending to its Aalen-Johansen curve, with `rows` and `at(time)`: the chance of having ended that way by then. |
| `compare(groups, kind)` | Each group's `observed` and `expected` endings, with the log-rank `chi_square`, `degrees_of_freedom` and `p_value`. |

Each chance is an `Estimate`, with a `value`, a `standard_error` (Greenwood's, or for a share the
delta method's) and a `band` (log-log, and pointwise). A value of 0 or 1 has no band. `confidence`
is 0.95 if you leave it out. It has to be strictly between 0 and 1, so check one that comes from
outside with `Confidence.of(x)`.

With about a million items or fewer, a share's standard error is within 0.1% of the delta method's
exact value, however near to 1 the share is. But one under about 1e-154 loses its digits, since its
square is too small for a float.

Beyond the last exit, a curve's `at` returns none instead of guessing, unless survival has reached 0.

`compare` counts every ending, unless you name a `kind`, and then it treats the others as
withdrawals. It fails with `CannotCompare` if there are fewer than two groups, or if no ending says
anything about them. A group that's never at risk beside another at an ending adds no degree of
freedom. The p-value is the usual chi-square approximation, which is rough when endings are few.

**With late entry, look at `at_risk`.** The curves are flat wherever nobody is at risk, and if all
of a few early items end, survival is 0 from then on, however many enter later. To start from an age
that you have enough data for, ask for the curve's outlook at that age. For shares or a comparison,
leave out the items that exit by then, and raise earlier entries to it.

A million items take under a second for a curve, or for a comparison of ten groups. A comparison's
time grows with the number of items times the number of groups. Its last step takes time that grows
with the cube of the number of groups, and memory that grows with the square. That's about 10
seconds and 130 MB for 4,000 groups.

## How long does it have left?
A curve answers for a new item. For one that's known to have outlasted some age, ask for the curve's
outlook at that age.

```stet
import local/survival { Curve, Item }

fn main() {
  broken = [1, 2, 4, 6, 9].map(years => Item(0, years, :ended("broke")))
  curve = Curve(broken + [Item(0, 4, :withdrawn), Item(0, 10, :withdrawn)])

  outlook = curve.outlook(3) else {
    Console.print("No pump was watched for more than 3 years.")
    return
  }

  // Times count on from 3 years old, so this is the chance of lasting beyond 5.
  if outlook.at(2) is some(chance) {
    Console.print("Another 2 years: {chance.value.to_fixed(2)}")  // 0.80
    if chance.band is some(band) {
      Console.print("{band.low.to_fixed(2)} to {band.high.to_fixed(2)}")  // 0.20 to 0.97
    }
  }

  interval = outlook.median_interval()
  Console.print("Median years left: {outlook.median()}")  // 6
  Console.print("{interval.low} to {interval.high}")  // 1 to not reached
}
```

An outlook is itself a `Curve`, with `rows`, `at`, `median` and `median_interval`, in which time 0 is
now. It's at the curve's confidence, and comes from just the endings after the age, so one at exactly
that age is in the past. Its chance is the curve's value that much later, divided by its value at the
age. If the curve is already 0 there, the outlook starts afresh from 1, and falls with the endings of
items that enter later.

`outlook` returns none for a negative age, for an age at or beyond the last exit, and for a curve with
no items.

An outlook and its median take about as long as building the curve, or less. The exception is a chance
that misses one half by less than about 1e-15, which can add a quarter of a second for a million items,
in an outlook as in a curve.

A curve keeps its confidence in a private field, so a pattern for one is `Curve { rows, .. }`. Two
curves, or two outlooks, are `==` just when both their rows and their confidence are.

## Comparing like with like, and saying by how much
Two plans that are alike in each region can look different if they're sold in different mixes. Give
each item a stratum, and it's only compared with items of that stratum.

```stet
import local/survival { Item, StratifiedGroup, StratifiedItem }

fn main() {
  basic = [
    StratifiedItem { stratum: "north", item: Item(0, 1, :ended("canceled")) },
    StratifiedItem { stratum: "north", item: Item(0, 3, :ended("canceled")) },
    StratifiedItem { stratum: "south", item: Item(0, 2, :ended("canceled")) },
    StratifiedItem { stratum: "south", item: Item(0, 6, :withdrawn) },
  ]

  family = [
    StratifiedItem { stratum: "north", item: Item(0, 2, :ended("canceled")) },
    StratifiedItem { stratum: "north", item: Item(0, 3, :withdrawn) },
    StratifiedItem { stratum: "south", item: Item(0, 5, :ended("canceled")) },
    StratifiedItem { stratum: "south", item: Item(0, 6, :withdrawn) },
  ]

  groups = [
    StratifiedGroup { name: "basic", items: basic },
    StratifiedGroup { name: "family", items: family },
  ]

  comparison = survival.compare_stratified(groups)
  Console.print("p = {comparison.overall.p_value.to_fixed(2)}")  // p = 0.45
  for stratum in comparison.strata {
    for group in stratum.groups {
      endings = "{group.observed} ended, {group.expected.to_fixed(2)} expected"
      Console.print("{stratum.label}, {group.name}: {endings}")
    }
  }

  // The reference is groups[1], so "basic" ends at 2.25 times the rate of "family".
  for group in survival.hazard_ratios_stratified(groups, reference: 1) {
    match group.ratio {
      :finite(ratio) => Console.print("{group.name}: {ratio.to_fixed(2)}")  // 2.25 and 1.00
      :unbounded | :unknown => Console.print("{group.name}: {group.ratio}")
    }

    if group.interval is some(interval) {
      Console.print("{interval.low.to_fixed(2)} to {interval.high.to_fixed(2)}")  // 0.26 to 19.16
    }
  }
}
```

| Call | What it gives |
|-|-|
| `compare_stratified(groups, kind)` | `overall`, which is like `compare`'s result, and `strata`, in the order of their labels. Each has its `label` and the `groups` with items there, each with its `position`, `name`, `observed` and `expected`. |
| `hazard_ratios(groups, reference, kind, confidence)` | Each group's `name`, Mantel-Haenszel `ratio` and `interval`, in the order given. It takes the same groups as `compare`. |
| `hazard_ratios_stratified(groups, reference, kind, confidence)` | The same, for groups with strata. |

A stratum's label is matched exactly, and can be empty. A group needn't have items in every stratum.
`compare_stratified` fails as `compare` does, but a stratum that says nothing is no failure if
another says something. Groups only add degrees of freedom by being at risk together in a stratum.

`reference` is a position among the groups, and positions count from 0. Asking for ratios fails with
`CannotEstimateRatios` if there are fewer than two groups, or else if there's no group there. Each
ratio comes from just that group and the reference, and from the times when both are at risk:

| Endings at those times | `ratio` | `interval` |
|-|-|-|
| In both | `:finite(x)`, where 2 means ending at twice the reference's rate | `low` and `high`, unless all the items at risk ended at each such ending's time, or `high` is too large for a float |
| Only in the reference | `:finite(0.0)` | none |
| Only in the group | `:unbounded` | none |
| In neither | `:unknown` | none |

The reference's own ratio is always `:finite(1.0)`, with no interval.

**One ratio misleads when the effect changes with age.** If a plan loses more subscribers early and
fewer later, its ratio can be near 1 though it's never like the other. Look at the curves too.

A million items in two groups take about half a second for either call in ten strata, and about a
second in 500,000 matched pairs. The ratios also take time for each of the reference's endings, once
for each other group.

## What's proved
The counts and the survival values are proved. How large a share, standard error, band, p-value or
hazard ratio comes out is only tested, as the last section says.

**Counts**
- Every number in a risk table, at any moment, is what counting the items one by one would give. It
  has a row for each time of an exit or a late entry, and no others. A curve has the same counts.
- The counts reconcile. Each row's `at_risk` is the previous row's, less its endings and withdrawals,
  plus its late entries. They start with the items that entered at 0, and end with none.
- An item is at risk at the time of its exit, whether it ends or is withdrawn, and never afterward.
- The order of the items doesn't change a risk table or a curve, even in the last digit.

**Survival**
- Survival never rises and stays between 0 and 1, rounding included.
- Each value is the one before it, times the fraction of those at risk that didn't end, apart from
  rounding.
- Survival never falls unless an item ends. It falls at every ending, for up to 10 million items at
  risk and 20 million rows, while it's at least 1e-50.
- `curve.at` gives the estimate of the last row at or before that time, or 1 before the first row.
  It's none just when there are no rows, or the time is beyond the last one and survival isn't 0.
- The median is the first time that the curve's value is one half or less, and it's not reached
  exactly when there's no such time. That rounding never changes the median is only tested.
- The median's interval runs from the first time that the band's lower edge is one half or less to
  the first time that its upper edge is. A drop to 0 has no band, and can start the interval but
  can't end it.

**Outlooks**
- There's an outlook exactly when the age isn't negative and some item exits after it.
- It has a row for each later exit, and none for the age itself or before. Each row's counts are
  what counting the items one by one would give, that long after the age.
- All that's said under Survival holds for an outlook too, starting from 1. At a further time of 0 or
  less, its chance is 1, with a standard error of 0 and no band.
- Its `at` is none just when the time is beyond the last exit and its chance hasn't reached 0.
- Items that exit at or before the age don't change the outlook, even in the last digit.
- Curves that are `==` have the same outlook at every age. They also give the same answers for `rows`,
  `at`, `median` and `median_interval`.

**Shares**
- There's a curve for each kind of ending that the items have, and for no other. It has a row for
  just the times of those endings, in order, with the right `at_risk` and `ended`.
- A share never falls, and stays between 0 and 1. The code holds it to both against rounding.
- A share's `at` gives the estimate of the last row at or before that time, or 0 before the first
  row. It's none just when `curve.at` is.

**Comparisons**
- A comparison lists the groups in the order given, and each one's `observed` is the number of its
  items that ended, or that ended in the `kind` that you named.
- When you name a `kind`, an item that ends in another way is still counted as at risk until then.
  That the test uses those counts correctly is only tested.
- A comparison fails with `too_few_groups` exactly when there are fewer than two.

**Strata**
- Each item is put in the stratum with its label, under its own group, and in no other. It's only
  tested that the p-value and a ratio's size never compare items from different strata.
- A stratified comparison lists each label once, in order. Under it are just the groups with items
  there, in the order given, with the right `position`, `name` and `observed`.
- Its totals list the groups in the order given, with the right `observed`, and it fails with
  `too_few_groups` exactly when there are fewer than two.

**Hazard ratios,** with or without strata
- Asking for them fails with `too_few_groups` if there are fewer than two groups. Otherwise it fails
  just when there's no group at the reference's position.
- They list the groups in the order given, and the reference's is 1 with no interval.
- Another group's ratio is above 0 if both it and the reference have endings, 0 if only the reference
  has, unbounded if only the group has, and unknown if neither has. An ending counts only if the other
  of the two has an item at risk then, in the same stratum.
- A ratio that's a number is finite. Only one above 0 can have an interval, and its `high` is finite.

**Panics**
- No call panics, apart from the two checks below. This doesn't cover running out of memory or
  stack.

The proofs assume the claims of Stet's own libraries.

## What's checked at run time
- A `confidence` that isn't strictly between 0 and 1 panics in the code that passes it.
- `compare` and `compare_stratified` panic if their statistic isn't a finite number. No input is
  known to cause that.

## What's only tested
- That a program that imports the package can be proved and released. The tests ship each example
  above, a program for each call alone, and one whose own claims rely on every call.
- The values of the shares, all standard errors and bands, and a comparison's `expected`,
  `chi_square`, `degrees_of_freedom` and `p_value`, and when it fails with `no_evidence`. The tests
  use the published results of a leukemia trial, plain textbook formulas on generated items in up to
  eight groups, and simulations that check that 95% bands hold the truth 95% of the time.
- That a share's standard error is within 0.1%. The tests use worked cases of up to a million items,
  and ask for 11 digits on generated ones of up to 3,000, against a model with hundreds of digits.
  Those also check the digits of a share's distance from 0 and from 1.
- That a curve's rounding stays small over many rows, and never puts it on the wrong side of one
  half. Near there, it's worked out in whole numbers, as an exact fraction if need be.
- That an outlook's chance is the curve's later value divided by its value at the age, apart from
  rounding, and that its standard errors and bands are those of a curve of the items that outlast the
  age, at the same confidence.
- That two curves are `==` just when their rows and their confidence are.
- That the shares and survival add up to 1 (apart from rounding), and that the kinds come in the
  order of their names.
- That a band is at the confidence that you asked for, holds its estimate and stays between 0 and 1.
- That the order of the items doesn't change the shares or a comparison, and that the order of the
  groups only changes the order that they're listed in. Both are tested to the last digit.
- With strata, all the same numbers of a comparison, and when it fails with `no_evidence`. Also a
  ratio's size, its interval, and when a ratio above 0 has none. The tests use worked cases and plain
  formulas, and simulations of plans that are sold in different mixes.
- That a ratio's interval holds the ratio, and that its `low` and each `expected` are finite.
- That adding a stratum with just one group's items changes no statistic, p-value or ratio, beyond
  rounding.
- That one stratum gives the same answers as none, and that the order of the items and the groups
  doesn't change a stratified comparison or a ratio. Both are tested to the last digit.
