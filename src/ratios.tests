import random

import ./items { Item }
import ./sample_builders { ended, in_one_stratum, in_stratum, lists_in, withdrawn, without_strata }
import ./sample_cases {
  chained_groups, different_mix, groups_that_never_meet, kinds_and_late_entries, two_regions,
  two_regions_and_a_lone_group,
}
import ./sample_generators {
  GroupCount, all_orders, draw_items, horizon, scattered, scattered_labels,
}

fn rounded(ratios: [GroupRatio]) -> List<Text> {
  ratios.map(group => {
    ratio = if group.ratio is :finite(value) { value.to_fixed(4) } else { "{group.ratio}" }
    interval = group.interval else return "{group.name} {ratio}"
    "{group.name} {ratio}, {interval.low.to_fixed(4)} to {interval.high.to_fixed(4)}"
  })
}

fn pair(a: [Item], b: [Item]) -> List<Group> {
  [Group { name: "A", items: a }, Group { name: "B", items: b }]
}

test "without strata, a different mix looks like a different rate" {
  expect rounded(hazard_ratios(without_strata(different_mix()), 1))
    == ["A 2.3333, 1.4474 to 3.7616", "B 1.0000"]
}

test "a ratio that's 0, unbounded or unknown has no interval" {
  groups =
    pair([ended(1)], [withdrawn(2)]) + [Group { name: "C", items: [Item(5, 6, :ended("broke"))] }]
  expect rounded(hazard_ratios(groups, 1)) == ["A unbounded", "B 1.0000", "C unknown"]
  expect rounded(hazard_ratios(groups, 0)) == ["A 1.0000", "B 0.0000", "C unknown"]
}

test "there's no interval if every item at risk ends at once" {
  expect hazard_ratios(pair([ended(3)], [ended(3), ended(3)]), 1)[0]
    == GroupRatio { name: "A", ratio: :finite(1.0) }

  groups = pair(List.filled(each(1..8), ended(3)), List.filled(each(1..8), ended(3)))
  expect hazard_ratios(groups, 1)[0] == GroupRatio { name: "A", ratio: :finite(1.0) }
}

test "the reference's own ratio is 1, even with no items" {
  expect rounded(hazard_ratios(pair([], [ended(1)]), 0)) == ["A 1.0000", "B unknown"]
}

// Each group has one ending, among a crowd of its own and beside one item of the other group. So R
// is 1/(a_size + 1) and S is 1/(b_size + 1), and the interval is very wide.
fn lopsided(a_size: Size, b_size: Size) -> List<Group> {
  pair(
    [ended(1), withdrawn(2)] + List.filled(a_size - 2, withdrawn(1)),
    [ended(2)] + List.filled(b_size - 1, Item(1, 2, :withdrawn)),
  )
}

test "there's no interval if an edge is too large to represent" {
  expect rounded(hazard_ratios(lopsided(70_000, 70_000), 1)) == ["A 1.0000", "B 1.0000"]
  expect hazard_ratios(lopsided(60_000, 60_000), 1)[0].interval is not none
}

// The factor is e^712.1, and the largest float is e^709.8. The ratio is e^-11.1, or its inverse.
test "a small ratio keeps its interval where only the factor is too large" {
  groups = lopsided(198_000, 2)
  expect hazard_ratios(groups, 1)[0].interval is some(interval)
    and interval.high.ln().is_near(701.0, 0.05)
    and 0.0 < interval.low < 1e-300
  expect hazard_ratios(groups, 0)[1].interval is none
}

test "the reference has to be one of two or more groups" {
  groups = without_strata(two_regions())
  position = each(Int.min_value(), -1, 2, Int.max_value())
  any_position = each(position, 0, 1)
  count = each(0, 1)
  expect hazard_ratios(groups, position) fails :no_such_reference
  expect hazard_ratios(groups[..count], any_position) fails :too_few_groups
  expect hazard_ratios_stratified(two_regions(), position) fails :no_such_reference
  expect hazard_ratios_stratified(two_regions()[..count], any_position) fails :too_few_groups
}

test "with strata, groups that only differ in their mix have a ratio of 1" {
  expect rounded(hazard_ratios_stratified(different_mix(), 1))
    == ["A 1.0000, 0.6211 to 1.6099", "B 1.0000"]
}

test "a ratio adds up the strata, and one with a lone group adds nothing" {
  groups = each(two_regions(), two_regions_and_a_lone_group())
  expect rounded(hazard_ratios_stratified(groups, 1)) == ["A 2.2500, 0.2642 to 19.1631", "B 1.0000"]
  expect rounded(hazard_ratios_stratified(groups, 0)) == ["A 1.0000", "B 0.4444, 0.0522 to 3.7853"]
  expect rounded(hazard_ratios_stratified(groups, 1, confidence: 0.8))[0]
    == "A 2.2500, 0.5545 to 9.1298"
}

test "a kind and late entry work within each stratum" {
  expect rounded(hazard_ratios_stratified(kinds_and_late_entries(), 1, "broke"))
    == ["A 3.0000, 0.3121 to 28.8406", "B 1.0000"]
}

test "a group that never meets the reference has an unknown ratio" {
  expect rounded(hazard_ratios_stratified(chained_groups(), 0))
    == ["A 1.0000", "B 0.3333, 0.0186 to 5.9678", "C unknown"]
  expect rounded(hazard_ratios_stratified(groups_that_never_meet(), 1)) == ["A unknown", "B 1.0000"]
}

// Returns R, S and V as NOTES.md words them, counting the items one by one.
fn plain_sums(
  groups: [StratifiedGroup],
  group: Int,
  reference: Int,
  kind: Str?,
) -> (F64, F64, F64) {
  var r = 0.0, s = 0.0, v = 0.0
  for label in scattered_labels {
    lists = lists_in(groups, label)
    for time in 0..horizon {
      at_risk = lists.map(items => F64(items.count(item => item.is_at_risk(time))))
      endings = lists.map(items => F64(items.count(item => {
        item.exit == time and item.outcome is :ended(own) and own == (kind else own)
      })))

      (a, m, b, n) = (endings[group], at_risk[group], endings[reference], at_risk[reference])
      if a + b == 0.0 { continue }

      r += a * n / (m + n)
      s += b * m / (m + n)
      v += (a * m * (n - b) + b * n * (m - a)) / (m + n).powi(2)
    }
  }

  (r, s, v)
}

fn expect_as_modeled(groups: [StratifiedGroup], reference: Int, kind: Str?) {
  ratios = hazard_ratios_stratified(groups, reference, kind, 0.99)
  expect ratios.map(group => group.name) == groups.map(group => group.name)
  for i, GroupRatio { ratio, interval, .. } in ratios {
    (r, s, v) = plain_sums(groups, i, reference, kind)
    if i == reference {
      expect ratio == :finite(1.0) and interval is none
    } else if s == 0.0 {
      expect ratio == (if r == 0.0 { :unknown } else { :unbounded }) and interval is none
    } else if r == 0.0 {
      expect ratio == :finite(0.0) and interval is none
    } else {
      expect ratio is :finite(value) and (value / (r / s)).is_near(1.0, 1e-13)
      expect (interval is none) == (v == 0.0)
      if interval is some(edges) {
        reach = 2.575829303548901 * (v / (r * s)).sqrt()
        expect edges.low.ln().is_near((r / s).ln() - reach, 1e-12)
        expect edges.high.ln().is_near((r / s).ln() + reach, 1e-12)
      }
    }
  }
}

test "ratios match the plain formulas" (count: GroupCount, size: u8, seed: u64) {
  var rng = random.new(seed)
  groups = scattered(edit rng, draw_items(edit rng, size), count)
  expect_as_modeled(groups, rng.below(count), each(none, "broke"))
}

test "one stratum gives the same ratios as no strata, to the last digit" (
  count: GroupCount,
  size: u8,
  seed: u64,
) {
  var rng = random.new(seed)
  groups = scattered(edit rng, draw_items(edit rng, size), count)
  reference = rng.below(count)
  kind: Str? = each(none, "broke")
  expect hazard_ratios_stratified(in_one_stratum(groups, ""), reference, kind, 0.9)
    == hazard_ratios(without_strata(groups), reference, kind, 0.9)
}

test "a stratum of one group's items changes no ratio" (count: GroupCount, size: u8, seed: u64) {
  var rng = random.new(seed)
  var groups = scattered(edit rng, draw_items(edit rng, size), count)
  reference = rng.below(count)
  before = hazard_ratios_stratified(groups, reference)
  groups[rng.below(count)].items += in_stratum("x lone", draw_items(edit rng, 50))
  expect hazard_ratios_stratified(groups, reference) == before
}

test "the order of the items and the groups changes no ratio" (size: u8, seed: u64) {
  var rng = random.new(seed)
  groups = scattered(edit rng, draw_items(edit rng, size), 3)
  first = hazard_ratios_stratified(groups, 0)
  for order in all_orders(3) {
    reordered = order.map(i => StratifiedGroup { ..groups[i], items: groups[i].items.reversed() })
    reference = order.find(0) else panic("each position is in an order")
    expect hazard_ratios_stratified(reordered, reference) == order.map(i => first[i])
  }
}

test "an interval is finite and holds its ratio, at any confidence" (size: u8, seed: u64) {
  var rng = random.new(seed)
  groups = scattered(edit rng, draw_items(edit rng, size), 3)
  confidence =
    Confidence.of(each(5e-324, 1e-16, 0.95, 1.0 - F64.epsilon() / 2.0)) else panic("is valid")
  for group in hazard_ratios_stratified(groups, 0, none, confidence) {
    if group.interval is some(interval) {
      expect group.ratio is :finite(ratio)
        and 0.0 <= interval.low <= ratio <= interval.high < F64.infinity()
    }
  }
}
