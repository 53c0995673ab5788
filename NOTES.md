# Notes

## Open questions
- **Is an item at risk at the very time that it enters late?** SPEC.md only settles the tie for a
  withdrawal. We say no, as the textbooks do: entering at 30 means "known to have outlasted 30". So a
  late entry with an exit at the same time is refused. An item that enters at 0 is at risk at 0, so
  that a ticket can close on the day that it opens. That leaves no way to say "known to have
  outlasted 0", except by moving every exit, as README.md describes. The alternative is for every
  item to be at risk at its entry.
- **Are "confidence bands" pointwise or simultaneous?** We give pointwise ones, which is what
  survival plots usually show. They hold at each time by itself, and not for the whole curve at once.
- **What is the median when the curve rests at exactly one half?** We take the time when it gets
  there. Some programs take the middle of the flat stretch.
- **Does a comparison of one kind of ending compare rates or cumulative shares?** We compare rates
  (the cause-specific log-rank test), since SPEC.md names log-rank and not Gray's test.
- **Should a curve refuse to answer where late entry leaves nobody at risk?** We keep it flat there,
  and if the only item at risk ends, it stays at 0 however many enter later. That's the textbook
  estimate. The alternatives are to return none after such a gap, or to take a starting age.
- **Should a drop to 0 end the median's interval?** We say no, since there's no band there. So if
  900 of 1,000 contracts end at month 12 and none is left, the interval is "12 to not reached". The
  alternative gives "12 to 12", but would be just as sure after a single item.

## Rules that must always hold
1. The at-risk counts reconcile exactly with the entries, endings and withdrawals. No item is lost
   or counted twice.
2. An item withdrawn at an ending's time still counts as at risk.
3. Survival never rises, and stays between 0 and 1.
4. The median is the first time that the curve falls to one half. If it never does, the median is
   "not reached". Rounding never decides which.
5. A kind's cumulative share never falls, and the shares and survival add up to 1.
6. A confidence band holds its estimate, and stays between 0 and 1.
7. No answer depends on the order of the items, and no comparison on the order of the groups, even
   in the last digit.
8. Survival falls only when an item ends.
9. No call panics on valid items and a valid confidence.

## Other rules
- A kind of ending is matched by its exact text, so "Canceled" and "canceled" are two kinds.
- Before time 0, nobody is at risk, survival is 1 and every share is 0.
- With no items, the tables are empty, the median is not reached and a curve's `at` returns none.
- Survival that's too small for a float (under about 1e-308) loses its digits. It may come to 0, or
  stop just over it. A share's standard error does so under about 1e-154.
- A share within about 1e-16 of 1 counts as 1 and has no band, though it keeps its standard error.
- The median's interval runs from the first time that the band's lower edge is one half or less to
  the first time that its upper edge is. A drop to 0 has no band, so it can start that interval but
  can't end it.
- Groups' names are only labels. Two groups with the same name are still two groups.
