import random

import ./model { Model }
import ./sample_builders { ended, withdrawn }
import ./sample_cases { treated, trial_with_losses, untreated }
import ./sample_generators { GroupCount, Sketch, all_orders, draw_items, items_of }

fn groups_of(lists: [List<Item>]) -> List<Group> {
  List.filled_by(lists.size, i => Group { name: "{i}", items: lists[i] })
}

test "the leukemia trial gives the published comparison" {
  comparison = compare([
    Group { name: "6-MP", items: treated() },
    Group { name: "placebo", items: untreated() },
  ])
  expect comparison.groups.map(group => (group.name, group.observed, group.expected.to_fixed(2)))
    == [("6-MP", 9, "19.25"), ("placebo", 21, "10.75")]

  expect comparison.chi_square.is_near(16.79, 0.005) and comparison.degrees_of_freedom == 1
  expect comparison.p_value.is_near(4.17e-5, 0.005e-5)
}

test "groups that are the same don't differ" {
  comparison = compare(groups_of([treated(), treated(), treated()]))
  expect comparison.degrees_of_freedom == 2 and comparison.p_value.is_near(1.0, 1e-12)
}

test "a comparison with nothing to go on is refused" {
  expect compare([]) fails :too_few_groups
  expect compare(groups_of([treated()])) fails :too_few_groups
  expect compare(groups_of([treated(), []])) fails :no_evidence
  expect compare(groups_of([[withdrawn(3)], [withdrawn(4)]])) fails :no_evidence
  expect compare(groups_of([[ended(3)], [ended(3)]])) fails :no_evidence
  expect compare(groups_of([treated(), untreated()]), "misspelled") fails :no_evidence
}

test "a group that can't be compared adds no degree of freedom" {
  var lists: List<List<Item>> = [treated(), untreated()]
  lists.insert(each(0, 1, 2), [Item(50, 60, :ended("broke")), Item(50, 70, :withdrawn)])
  comparison = compare(groups_of(lists))
  expect comparison.chi_square.is_near(16.79, 0.005) and comparison.degrees_of_freedom == 1
}

test "two pairs of groups that never overlap add up" {
  later =
    [treated(), untreated()].map(items => items.map(item => Item(50, 50 + item.exit, item.outcome)))
  comparison = compare(groups_of([treated(), later[0], untreated(), later[1]]))
  expect comparison.chi_square.is_near(2.0 * 16.793, 0.001) and comparison.degrees_of_freedom == 2
}

test "with a kind, other endings count as withdrawals" {
  groups = trial_with_losses()
  expect compare(groups, "broke") == compare([Group { ..groups[0], items: treated() }, groups[1]])
  expect compare(groups).groups[0].observed == 21
}

// Returns the statistic for three groups, by inverting the first two groups' covariance matrix.
// It's none if that has no inverse.
fn textbook_statistic(lists: [List<Item>]) -> F64? {
  Model { observed, expected, covariance } = Model(lists, none)
  (a, b, c) = (covariance[0][0], covariance[0][1], covariance[1][1])

  // It has an inverse if at least two of the three pairs covary. Rounding can't blur that, as it
  // does a determinant of 0.
  if [b, covariance[0][2], covariance[1][2]].count(pair => pair != 0.0) < 2 { return none }

  (x, y) = (F64(observed[0]) - expected[0], F64(observed[1]) - expected[1])
  (c * x * x - 2.0 * b * x * y + a * y * y) / (a * c - b * b)
}

fn expect_as_in_textbook(lists: [List<Item>]) {
  expect_same_in_every_order(lists)

  textbook = textbook_statistic(lists)
  comparison = compare(groups_of(lists)) catch :no_evidence {
    expect textbook is none
    return
  }

  expect comparison.degrees_of_freedom == if textbook is none { 1 } else { 2 }
  if textbook is some(chi_square) { expect comparison.chi_square.is_near(chi_square, 1e-9) }

  observed = comparison.groups.map(group => group.observed)
  expect observed == lists.map(items => items.count(item => item.outcome is :ended(_)))
  expect math.sum_of(comparison.groups, group => group.expected).is_near(F64(observed.sum()), 1e-9)
}

test "three groups match the textbook's formula, in any order" (
  a: List<Sketch>,
  b: List<Sketch>,
  c: List<Sketch>,
) {
  expect_as_in_textbook([items_of(a), items_of(b), items_of(c)])
}

test "an empty group adds no degree of freedom, however large the others are" {
  var rng = random.new(3)
  for size in 100..=1000 by 100 {
    expect_as_in_textbook([draw_items(edit rng, size), draw_items(edit rng, 2 * size), []])
  }
}

// The expected values are from mpmath, by inverting the covariance matrix at 40 digits.
test "five groups match a reference" {
  late = [Item(4, 10, :ended("broke")), Item(4, 12, :ended("broke")), Item(8, 16, :ended("broke"))]
  comparison = compare(groups_of([
    treated(),
    untreated(),
    [ended(3), ended(9), withdrawn(14)],
    late + [Item(8, 30, :withdrawn)],
    [2, 5, 7, 7, 20, 26].map(week => ended(week)),
  ]))

  expect comparison.groups.map(group => group.observed) == [9, 21, 2, 3, 6]
  expect comparison.groups.map(group => group.expected.to_fixed(9))
    == ["21.054640511", "11.457996299", "1.578685570", "2.801903891", "4.106773729"]

  expect comparison.chi_square.is_near(17.33012235274684, 1e-12)
  expect comparison.degrees_of_freedom == 4
  expect comparison.p_value.is_near(0.0016673099927363665, 1e-15)
}

fn expect_as_modeled(lists: [List<Item>], kind: Str?) {
  model = Model(lists, kind)
  (chi_square, rank) = model.statistic()
  if rank == 0 {
    expect compare(groups_of(lists), kind) fails :no_evidence
    return
  }

  comparison = compare(groups_of(lists), kind)
  expect comparison.groups.map(group => group.observed) == model.observed
  for i, group in comparison.groups { expect group.expected.is_near(model.expected[i], 1e-11) }
  expect comparison.chi_square.is_near(chi_square, 1e-9) and comparison.degrees_of_freedom == rank
  expect comparison.p_value.is_near(chi_square_tail(chi_square, rank), 1e-7)
}

fn dealt_out(items: [Item], count: GroupCount) -> List<List<Item>> {
  var lists = List.filled(count, List<Item>())
  for i, item in items { lists[i % count].push(item) }
  lists
}

test "any number of groups match a plain model" (sketches: List<Sketch>, count: GroupCount) {
  lists = dealt_out(items_of(sketches), count)
  expect_as_modeled(lists, none)
  expect_as_modeled(lists, "broke")
}

test "groups of each size match a plain model, however sparse they are" {
  var rng = random.new(1)
  for count in 2..=8 {
    for size in 1..=60 {
      lists = dealt_out(draw_items(edit rng, size), count)
      expect_as_modeled(lists, none)
      expect_as_modeled(lists, "wore_out")
    }
  }
}

// Each number has to be the same to its last digit.
fn expect_same_in_every_order(lists: [List<Item>]) {
  groups = groups_of(lists)
  first = compare(groups) catch :no_evidence { none }
  for order in all_orders(groups.size) {
    reordered = order.map(i => Group { ..groups[i], items: groups[i].items.reversed() })
    if first is some(comparison) {
      expect compare(reordered)
        == Comparison { ..comparison, groups: order.map(i => comparison.groups[i]) }
    } else {
      expect compare(reordered) fails :no_evidence
    }
  }
}

test "the order of the groups changes nothing, not even the rounding" {
  var rng = random.new(2)
  for count in 2..=5 {
    for _ in 0..10 {
      expect_same_in_every_order(dealt_out(draw_items(edit rng, 8 * count), count))
    }
  }
}

test "the order of the groups changes nothing when some are twins, or empty" (
  a: List<Sketch>,
  b: List<Sketch>,
) {
  expect_same_in_every_order([items_of(a), items_of(b), items_of(a), treated()])
  expect_same_in_every_order([items_of(a), items_of(b), [], treated()])
}

// Each group is only ever at risk beside its neighbors, and each pair's evidence is independent.
test "a long chain of lopsided groups has a statistic that's a number" {
  var lists = List.filled(120, List<Item>())
  for time in 1..lists.size {
    lists[time - 1].push(Item(time - 1, time, :ended("broke")))
    lists[time].grow_by(999, Item(time - 1, time, :withdrawn))
  }

  comparison = compare(groups_of(lists))
  expect comparison.chi_square.is_near(119.0 * 999.0, 1e-6) and comparison.p_value == 0.0
  expect comparison.degrees_of_freedom == 119
}
