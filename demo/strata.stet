// Do two plans differ, if each subscriber is only compared with those of the same region?

import survival { Item, StratifiedGroup, StratifiedItem }

fn main() {
  basic = [
    StratifiedItem { stratum: "north", item: Item(0, 1, :ended("canceled")) },
    StratifiedItem { stratum: "north", item: Item(0, 3, :ended("canceled")) },
    StratifiedItem { stratum: "south", item: Item(0, 2, :ended("canceled")) },
    StratifiedItem { stratum: "south", item: Item(0, 6, :withdrawn) },
  ]

  family = [
    StratifiedItem { stratum: "north", item: Item(0, 2, :ended("canceled")) },
    StratifiedItem { stratum: "north", item: Item(0, 3, :withdrawn) },
    StratifiedItem { stratum: "south", item: Item(0, 5, :ended("canceled")) },
    StratifiedItem { stratum: "south", item: Item(0, 6, :withdrawn) },
  ]

  groups = [
    StratifiedGroup { name: "basic", items: basic },
    StratifiedGroup { name: "family", items: family },
  ]

  comparison = survival.compare_stratified(groups)
  Console.print("p = {comparison.overall.p_value.to_fixed(2)}")  // p = 0.45
  for stratum in comparison.strata {
    for group in stratum.groups {
      endings = "{group.observed} ended, {group.expected.to_fixed(2)} expected"
      Console.print("{stratum.label}, {group.name}: {endings}")
    }
  }

  // The reference is groups[1], so "basic" ends at 2.25 times the rate of "family".
  for group in survival.hazard_ratios_stratified(groups, reference: 1) {
    match group.ratio {
      :finite(ratio) => Console.print("{group.name}: {ratio.to_fixed(2)}")  // 2.25 and 1.00
      :unbounded | :unknown => Console.print("{group.name}: {group.ratio}")
    }

    if group.interval is some(interval) {
      Console.print("{interval.low.to_fixed(2)} to {interval.high.to_fixed(2)}")  // 0.26 to 19.16
    }
  }
}
