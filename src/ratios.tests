import ./items { Item }
import ./samples { different_mix, ended, two_regions, withdrawn, without_strata }

fn rounded(ratios: [GroupRatio]) -> List<Text> {
  ratios.map(group => {
    ratio = if group.ratio is :finite(value) { value.to_fixed(4) } else { "{group.ratio}" }
    interval = group.interval else return "{group.name} {ratio}"
    "{group.name} {ratio}, {interval.low.to_fixed(4)} to {interval.high.to_fixed(4)}"
  })
}

fn pair(a: [Item], b: [Item]) -> List<Group> {
  [Group { name: "A", items: a }, Group { name: "B", items: b }]
}

test "without strata, a different mix looks like a different rate" {
  expect rounded(hazard_ratios(without_strata(different_mix()), 1))
    == ["A 2.3333, 1.4474 to 3.7616", "B 1.0000"]
}

test "a ratio that's 0, unbounded or unknown has no interval" {
  groups =
    pair([ended(1)], [withdrawn(2)]) + [Group { name: "C", items: [Item(5, 6, :ended("broke"))] }]
  expect rounded(hazard_ratios(groups, 1)) == ["A unbounded", "B 1.0000", "C unknown"]
  expect rounded(hazard_ratios(groups, 0)) == ["A 1.0000", "B 0.0000", "C unknown"]
}

test "there's no interval if every item at risk ends at once" {
  expect hazard_ratios(pair([ended(3)], [ended(3), ended(3)]), 1)[0]
    == GroupRatio { name: "A", ratio: :finite(1.0) }

  groups = pair(List.filled(each(1..8), ended(3)), List.filled(each(1..8), ended(3)))
  expect hazard_ratios(groups, 1)[0] == GroupRatio { name: "A", ratio: :finite(1.0) }
}

test "the reference's own ratio is 1, even with no items" {
  expect rounded(hazard_ratios(pair([], [ended(1)]), 0)) == ["A 1.0000", "B unknown"]
}

// Each group has one ending, among a crowd of its own and beside one item of the other group. So R
// is 1/(a_size + 1) and S is 1/(b_size + 1), and the interval is very wide.
fn lopsided(a_size: Size, b_size: Size) -> List<Group> {
  pair(
    [ended(1), withdrawn(2)] + List.filled(a_size - 2, withdrawn(1)),
    [ended(2)] + List.filled(b_size - 1, Item(1, 2, :withdrawn)),
  )
}

test "there's no interval if an edge is too large to represent" {
  expect rounded(hazard_ratios(lopsided(70_000, 70_000), 1)) == ["A 1.0000", "B 1.0000"]
  expect hazard_ratios(lopsided(60_000, 60_000), 1)[0].interval is not none
}

// The factor is e^712.1, and the largest float is e^709.8. The ratio is e^-11.1, or its inverse.
test "a small ratio keeps its interval where only the factor is too large" {
  groups = lopsided(198_000, 2)
  expect hazard_ratios(groups, 1)[0].interval is some(interval)
    and interval.high.ln().is_near(701.0, 0.05)
    and 0.0 < interval.low < 1e-300
  expect hazard_ratios(groups, 0)[1].interval is none
}

test "the reference has to be one of two or more groups" {
  groups = without_strata(two_regions())
  position = each(Int.min_value(), -1, 2, Int.max_value())
  expect hazard_ratios(groups, position) fails :no_such_reference
  expect hazard_ratios(groups[..each(0, 1)], each(position, 0, 1)) fails :too_few_groups
}
