// Follows README.md's advice on describing items.

import survival { Curve, Item, Outcome }

// An item that could have ended on its first recorded day.
fn seen_on_days(first: Int, last: Int, outcome: Outcome) -> Item {
  Item(max(first - 1, 0), last, outcome)
}

fn end_of_day(day: Int) -> Int { day }

test "a ticket that's first seen on day 1 doesn't soften the endings on day 0" {
  curve = Curve([
    seen_on_days(0, 0, :ended("closed")),
    seen_on_days(0, 3, :withdrawn),
    seen_on_days(1, 3, :withdrawn),
  ])

  expect curve.at(end_of_day(0))?.value == 0.5
  expect curve.median() == :reached(end_of_day(0))
}
