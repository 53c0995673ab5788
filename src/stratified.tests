import random

import ./distributions { chi_square_tail }
import ./log_rank { compare }
import ./model { Model }
import ./sample_builders {
  ended, in_one_stratum, in_stratum, lettered, lists_in, withdrawn, without_strata,
}
import ./sample_cases {
  chained_groups, different_mix, groups_that_never_meet, kinds_and_late_entries, two_regions,
  two_regions_and_a_lone_group,
}
import ./sample_generators {
  GroupCount, Sketch, all_orders, draw_items, items_of, scattered, scattered_labels,
}

fn totals(comparison: StratifiedComparison) -> List<Text> {
  comparison.overall.groups.map(group => {
    "{group.name} {group.observed} {group.expected.to_fixed(4)}"
  })
}

fn lines(comparison: StratifiedComparison) -> List<Text> {
  comparison.strata.flat_map(stratum => stratum.groups.map(group => {
    "{stratum.label}: {group.position} {group.name} {group.observed} {group.expected.to_fixed(4)}"
  }))
}

fn verdict(comparison: StratifiedComparison) -> (Text, Int, Text) {
  overall = comparison.overall
  (overall.chi_square.to_fixed(4), overall.degrees_of_freedom, overall.p_value.to_fixed(4))
}

test "groups that only differ in their mix of strata don't differ" {
  comparison = compare_stratified(different_mix())
  expect totals(comparison) == ["A 42 42.0000", "B 18 18.0000"]
  expect verdict(comparison) == ("0.0000", 1, "1.0000")
  expect compare(without_strata(different_mix())).chi_square.to_fixed(4) == "13.6457"
}

test "each stratum is listed with its own endings" {
  comparison = compare_stratified(two_regions())
  expect lines(comparison)
    == ["north: 0 A 2 1.3333", "north: 1 B 1 1.6667", "south: 0 A 1 0.8333", "south: 1 B 1 1.1667"]
  expect verdict(comparison) == ("0.5814", 1, "0.4458")
}

test "a stratum with one group adds to its totals, and not to the statistic" {
  comparison = compare_stratified(two_regions_and_a_lone_group())
  expect lines(comparison) == ["North: 0 A 2 2.0000"] + lines(compare_stratified(two_regions()))
  expect totals(comparison) == ["A 5 4.1667", "B 2 2.8333"]
  expect verdict(comparison) == ("0.5814", 1, "0.4458")
}

test "a kind and late entry work within each stratum" {
  comparison = compare_stratified(kinds_and_late_entries(), "broke")
  expect totals(comparison) == ["A 3 2.0000", "B 2 3.0000"]
  expect verdict(comparison) == ("1.0000", 1, "0.3173")
}

test "groups that only meet through another each add a degree of freedom" {
  comparison = compare_stratified(chained_groups())
  expect totals(comparison) == ["A 2 1.3333", "B 2 2.5000", "C 1 1.1667"]
  expect verdict(comparison) == ("0.6742", 2, "0.7138")
}

test "groups with the same name are told apart by their positions" {
  comparison =
    compare_stratified(chained_groups().map(group => StratifiedGroup { ..group, name: "A" }))
  expect lines(comparison)
    == ["north: 0 A 2 1.3333", "north: 1 A 1 1.6667", "south: 1 A 1 0.8333", "south: 2 A 1 1.1667"]
}

test "a stratum that says nothing is listed, and is no failure" {
  var groups = two_regions()
  for edit group in groups { group.items += in_stratum("", [withdrawn(4)]) }

  comparison = compare_stratified(groups)
  expect lines(comparison)[..2] == [": 0 A 0 0.0000", ": 1 B 0 0.0000"]
  expect comparison.overall == compare_stratified(two_regions()).overall
}

test "a comparison with nothing to go on in any stratum is refused" {
  expect compare_stratified(two_regions()[..each(0, 1)]) fails :too_few_groups
  expect compare_stratified(groups_that_never_meet()) fails :no_evidence
  expect compare_stratified(lettered([[], []])) fails :no_evidence
  expect compare_stratified(two_regions(), "misspelled") fails :no_evidence

  tied = in_stratum("north", [ended(1)]) + in_stratum("south", [ended(2)])
  expect compare_stratified(lettered([tied, tied])) fails :no_evidence
}

fn expect_as_modeled(groups: [StratifiedGroup], kind: Str?) {
  var total = Model(groups.map(_ => List()), kind)
  for label in scattered_labels { total.add(Model(lists_in(groups, label), kind)) }

  (chi_square, rank) = total.statistic()
  if rank == 0 {
    expect compare_stratified(groups, kind) fails :no_evidence
    return
  }

  StratifiedComparison { overall, strata } = compare_stratified(groups, kind)
  expect overall.groups.map(group => group.observed) == total.observed
  for i, group in overall.groups { expect group.expected.is_near(total.expected[i], 1e-11) }
  expect overall.chi_square.is_near(chi_square, 1e-9) and overall.degrees_of_freedom == rank
  expect overall.p_value.is_near(chi_square_tail(chi_square, rank), 1e-7)

  expect strata.map(stratum => stratum.label)
    == scattered_labels.filter(label => lists_in(groups, label).any(items => items.size > 0))
  for stratum in strata {
    lists = lists_in(groups, stratum.label)
    model = Model(lists, kind)
    expect stratum.groups.map(group => group.position)
      == List.filled_by(lists.size, i => i).filter(i => lists[i].size > 0)
    for group in stratum.groups {
      expect group.name == groups[group.position].name
      expect group.observed == model.observed[group.position]
      expect group.expected.is_near(model.expected[group.position], 1e-11)
    }
  }
}

test "any groups and strata match a plain model" (
  sketches: List<Sketch>,
  count: GroupCount,
  seed: u64,
) {
  var rng = random.new(seed)
  expect_as_modeled(scattered(edit rng, items_of(sketches), count), each(none, "broke"))
}

test "strata of each size match a plain model, however sparse they are" {
  var rng = random.new(1)
  for count in 2..=8 {
    for size in 2..=120 by 2 {
      groups = scattered(edit rng, draw_items(edit rng, size), count)
      expect_as_modeled(groups, none)
      expect_as_modeled(groups, "wore_out")
    }
  }
}

// Returns the comparison's totals and statistic, or none if there's no evidence.
fn overall_of(groups: [StratifiedGroup], kind: Str? = none) -> Comparison? {
  compare_stratified(groups, kind).overall catch :no_evidence { none }
}

test "one stratum gives the same answer as no strata, to the last digit" (
  count: GroupCount,
  size: u8,
  seed: u64,
) {
  var rng = random.new(seed)
  groups = scattered(edit rng, draw_items(edit rng, size), count)
  kind: Str? = each(none, "broke")
  plain = compare(without_strata(groups), kind) catch :no_evidence { none }
  expect overall_of(in_one_stratum(groups, ""), kind) == plain
}

test "a stratum of one group's items changes no statistic" (
  count: GroupCount,
  size: u8,
  seed: u64,
) {
  var rng = random.new(seed)
  var groups = scattered(edit rng, draw_items(edit rng, size), count)
  before = overall_of(groups)

  // Its label comes between the others.
  groups[rng.below(count)].items += in_stratum("x lone", draw_items(edit rng, 200))
  after = overall_of(groups)
  expect after?.degrees_of_freedom == before?.degrees_of_freedom
  if after is some(a) and before is some(b) {
    expect a.chi_square.is_near(b.chi_square, 1e-12) and a.p_value.is_near(b.p_value, 1e-12)
  }
}

// The large stratum comes before, between and after "north" and "south", since rounding differs
// with the order, and can happen to cancel.
test "a large stratum of one group doesn't round a small one's evidence away" {
  var groups = two_regions()
  label = each("lone", "other", "west")
  groups[each(0, 1)].items += in_stratum(label, List.filled(100_000, ended(1)))
  before = compare_stratified(two_regions()).overall.chi_square
  expect compare_stratified(groups).overall.chi_square.is_near(before, 1e-15)
}

// Each number has to be the same to its last digit.
fn expect_same_in_every_order(groups: [StratifiedGroup]) {
  first = compare_stratified(groups)
  for order in all_orders(groups.size) {
    reordered = compare_stratified(order.map(i => {
      StratifiedGroup { ..groups[i], items: groups[i].items.reversed() }
    }))

    expect reordered.overall
      == Comparison { ..first.overall, groups: order.map(i => first.overall.groups[i]) }
    expect first.strata == reordered.strata.map(stratum => {
      restored =
        stratum.groups.map(group => GroupInStratum { ..group, position: order[group.position] })
      StratumEndings { ..stratum, groups: restored.sorted_by(group => group.position) }
    })
  }
}

test "the order of the items and the groups changes nothing, not even the rounding" {
  var rng = random.new(2)
  for count in 2..=5 {
    for _ in 0..5 {
      expect_same_in_every_order(scattered(edit rng, draw_items(edit rng, 20 * count), count))
    }
  }
}

test "the order of the groups changes nothing when some are twins, or only differ in their strata" {
  var rng = random.new(3)
  for _ in 0..10 {
    others = scattered(edit rng, draw_items(edit rng, 100), 2).map(group => group.items)
    items = draw_items(edit rng, 10)
    expect_same_in_every_order(lettered(others + [others[0], []]))
    expect_same_in_every_order(lettered(others + [in_stratum("x", items), in_stratum("xx", items)]))
  }
}
