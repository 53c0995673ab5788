// How long do subscribers stay, why do they leave, and does the plan matter? Times are in months.

import survival { Curve, Estimate, Group, Item }
import unicode

// Records began after some had already subscribed, so those enter late.
fn basic_plan() -> List<Item> {
  [
    Item(0, 1, :ended("canceled")),
    Item(0, 2, :ended("canceled")),
    Item(0, 2, :withdrawn),
    Item(0, 3, :ended("card failed")),
    Item(0, 5, :ended("canceled")),
    Item(0, 8, :withdrawn),
    Item(0, 9, :ended("canceled")),
    Item(3, 5, :ended("card failed")),
    Item(4, 12, :withdrawn),
  ]
}

fn family_plan() -> List<Item> {
  [
    Item(0, 4, :withdrawn),
    Item(0, 6, :ended("card failed")),
    Item(0, 9, :withdrawn),
    Item(0, 11, :withdrawn),
    Item(0, 12, :withdrawn),
    Item(2, 10, :ended("canceled")),
    Item(5, 14, :withdrawn),
    Item(6, 18, :withdrawn),
  ]
}

fn percent(chance: F64) -> Text { "{(100.0 * chance).to_fixed(0)}%" }

fn with_band(estimate: Estimate) -> Text {
  band = estimate.band else return percent(estimate.value)
  "{percent(estimate.value)} ({percent(band.low)} to {percent(band.high)})"
}

fn table(curve: Curve) -> Text {
  var lines: List<List<Text>> = [["month", "at risk", "ended", "withdrawn", "entered", "survival"]]
  for row in curve.rows {
    counts = row.counts
    numbers = [counts.time, counts.at_risk, counts.ended, counts.withdrawn, counts.entered_late]
    lines.push(numbers.map(number => "{number}") + [with_band(row.survival)])
  }

  unicode.format_table(lines, [:right, :right, :right, :right, :right])
}

fn print_group(group: Group) {
  curve = Curve(group.items)
  Console.print("{group.name} plan\n{table(curve).trim_end()}")

  interval = curve.median_interval()
  Console.print("Median: {curve.median()} ({interval.low} to {interval.high})")

  for kind, shares in survival.cumulative_shares(group.items) {
    if shares.at(12) is some(share) { Console.print("By month 12, {kind}: {with_band(share)}") }
  }

  Console.print("")
}

fn main() {
  groups = [
    Group { name: "Basic", items: basic_plan() },
    Group { name: "Family", items: family_plan() },
  ]
  for group in groups { print_group(group) }

  comparison = survival.compare(groups)
  for group in comparison.groups {
    Console.print("{group.name}: {group.observed} ended, {group.expected.to_fixed(1)} expected")
  }

  Console.print("Log-rank p = {comparison.p_value.to_fixed(3)}")
}
