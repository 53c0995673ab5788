# Notes

## Rules that must always hold
1. The at-risk counts reconcile exactly with the entries, endings and withdrawals. No item is lost
   or counted twice, and one that's withdrawn at an ending's time still counts as at risk.
2. Survival stays between 0 and 1, never rises, and falls only when an item ends.
3. The median is the first time that the curve falls to one half. If it never does, the median is
   "not reached". Rounding never decides which.
4. A kind's cumulative share never falls, and the shares and survival add up to 1.
5. A share's standard error is right however near to 1 the share is, within the limits that
   README.md gives.
6. A confidence band holds its estimate, and stays between 0 and 1. A ratio's interval holds the
   ratio.
7. Items that exit at or before an age make no difference to the outlook at that age, beyond
   rounding.
8. Curves that are equal give the same answer to every question, outlooks included.
9. An item is only ever compared with items of its own stratum. So a stratum that holds just one
   group's items changes no statistic, p-value or ratio, beyond rounding. With every item in one
   stratum, the answers are exactly those without strata.
10. No answer depends on the order of the items, and no comparison on the order of the groups, even
    in the last digit.
11. No call panics on valid items and a valid confidence, and every number returned is finite.
12. A program that's sound itself can be proved and released with the package, whichever calls it
    uses, with no extra option and no edit to the package.

## Other rules
- A kind of ending is matched by its exact text, so "Canceled" and "canceled" are two kinds.
- Kinds and strata are put in order by their bytes, so "North" comes before "north", and "10" before
  "9".
- Groups' names are only labels. Two groups with the same name are still two groups.
- Survival that's too small for a float (under about 1e-308) loses its digits. It may come to 0, or
  stop just over it. An outlook from such an age keeps its own digits.
- A share within about 1e-16 of 1 counts as 1 and has no band, though it keeps its standard error.
- With strata, observed endings, expected endings and covariances are worked out within each stratum,
  and added up before the one statistic is taken.
- A hazard ratio is R/S, and its interval is that times exp(±z·√(V/(R·S))). At each ending's time in
  each stratum, a of the group's m items at risk end, and b of the reference's n. R adds up
  a·n / (m+n), S adds up b·m / (m+n), and V adds up (a·m·(n−b) + b·n·(m−a)) / (m+n)². A lower edge
  that's too small for a float comes to 0.
