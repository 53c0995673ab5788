// Follows README.md's advice on describing items.

import survival { Curve, Item, Outcome, RiskTable }

import ../src/sample_generators { Age, Sketch, horizon, items_of }

// An item that could have ended on its first recorded day.
fn seen_on_days(first: Int, last: Int, outcome: Outcome) -> Item { Item(first, last + 1, outcome) }

fn end_of_day(day: Int) -> Int { day + 1 }

test "a ticket that's first seen on day 1 doesn't soften the endings on day 0" {
  curve = Curve([
    seen_on_days(0, 0, :ended("closed")),
    seen_on_days(0, 3, :withdrawn),
    seen_on_days(1, 3, :withdrawn),
  ])

  expect curve.at(end_of_day(0))?.value == 0.5
  expect curve.median() == :reached(end_of_day(0))
}

test "an item is at risk on just the days when it was seen" {
  first = each(0..5)
  last = first + each(0..5)
  table = RiskTable([seen_on_days(first, last, each(Outcome.withdrawn, Outcome.ended("closed")))])
  for day in 0..10 {
    expect table.at(end_of_day(day)).at_risk == if first <= day <= last { 1 } else { 0 }
  }
}

test "starting from an age keeps the later counts, and no earlier ending" (
  sketches: List<Sketch>,
  start: Age,
) {
  items = items_of(sketches)
  kept = items.filter(item => item.exit > start)
  from_start = kept.map(item => Item(max(item.entry, start), item.exit, item.outcome))

  expect kept.is_empty() or Curve(from_start).at(start)?.value == 1.0
  for time in start + 1..horizon {
    expect RiskTable(from_start).at(time) == RiskTable(items).at(time)
  }
}
