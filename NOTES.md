# Notes

## Open questions
None.

## Rules that must always hold
1. The at-risk counts reconcile exactly with the entries, endings and withdrawals. No item is lost
   or counted twice.
2. An item withdrawn at an ending's time still counts as at risk.
3. Survival never rises, and stays between 0 and 1.
4. The median is the first time that the curve falls to one half. If it never does, the median is
   "not reached". Rounding never decides which.
5. A kind's cumulative share never falls, and the shares and survival add up to 1.
6. A confidence band holds its estimate, and stays between 0 and 1.
7. No answer depends on the order of the items, and no comparison on the order of the groups, even
   in the last digit.
8. Survival falls only when an item ends.
9. No call panics on valid items and a valid confidence.
10. An item is only ever compared with items of its own stratum. Adding a stratum that holds just one
    group's items changes no statistic, p-value or ratio, beyond rounding.
11. With every item in one stratum, the answers are exactly those without strata.
12. A ratio's interval holds the ratio, and every number returned is finite.
13. Items that exit at or before an age make no difference to the outlook at that age, beyond
    rounding.
14. A program that's sound itself can be proved and released with the package, whichever calls it
    uses, with no extra option and no edit to the package.
15. A share's standard error is right however near to 1 the share is, within the limits that
    README.md gives.
16. Curves that are equal give the same answer to every question, outlooks included.

## Other rules
- A late item isn't at risk at its entry: entering at 30 means "known to have outlasted 30". An item
  that enters at 0 is at risk at 0.
- Bands are pointwise. They hold at each time by itself, and not for the whole curve at once.
- A curve that rests at exactly one half has its median where it gets there.
- One kind of ending is compared by its rates (the cause-specific log-rank test), and not by its
  cumulative shares.
- A curve stays flat where nobody is at risk, and at 0 once it's there, however many enter later.
- A kind of ending is matched by its exact text, so "Canceled" and "canceled" are two kinds.
- Before time 0, nobody is at risk, survival is 1 and every share is 0.
- With no items, the tables are empty, the median is not reached and a curve's `at` returns none.
- Survival that's too small for a float (under about 1e-308) loses its digits. It may come to 0, or
  stop just over it.
- A share within about 1e-16 of 1 counts as 1 and has no band, though it keeps its standard error.
- The median's interval runs from the first time that the band's lower edge is one half or less to
  the first time that its upper edge is. A drop to 0 has no band, so it can start that interval but
  can't end it. If the last 900 of 1,000 contracts all end at month 12, it's "12 to not reached".
- An outlook is a curve of just the endings after its age, with times that count on from that age.
  So every rule for a curve, its bands and its median holds for it too.
- An ending at exactly an outlook's age is in the past, even at age 0.
- An outlook always starts from 1, even if the curve is 0 at that age, or too small for a float. If
  the outlook itself reaches 0, it stays there.
- There's no outlook for a negative age, for an age at or beyond the last exit, or with no items.
- Groups' names are only labels. Two groups with the same name are still two groups.
- A stratum's label is matched by its exact text, and empty text is a label too. Strata are listed in
  the order of their labels' bytes, so "North" comes before "north", and "10" before "9".
- With strata, observed endings, expected endings and covariances are worked out within each stratum,
  and added up before the one statistic is taken. It fails for lack of evidence only if every stratum
  says nothing.
- A stratum lists just the groups that have items there, in the order given, each with its position.
  Positions count from 0, as a reference group's does.
- A hazard ratio is Mantel and Haenszel's, from just that group and the reference. At each ending's
  time in each stratum, a of the group's m items at risk end, and b of the reference's n. R adds up
  a·n / (m+n), S adds up b·m / (m+n), and V adds up (a·m·(n−b) + b·n·(m−a)) / (m+n)². The ratio is
  R/S, and its interval is that times exp(±z·√(V/(R·S))).
- The ratio is 0 if only R is 0, unbounded if only S is, and unknown if both are. Those have no
  interval. Nor is there one if V is 0, or if the upper edge is too large for a float. A lower edge
  that's too small for one comes to 0.
- The reference's own ratio is 1 with no interval, even if it has no items.
- Asking for ratios fails if there are fewer than two groups, or else if the reference's position has
  no group. It never fails for lack of evidence.
