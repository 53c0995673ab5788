import ./samples { Sketch, ended, items_of, treated, untreated, withdrawn }

fn groups_of(lists: [List<Item>]) -> List<Group> {
  List.filled_by(lists.size, i => Group { name: "{i}", items: lists[i] })
}

test "the leukemia trial gives the published comparison" {
  comparison = compare([
    Group { name: "6-MP", items: treated() },
    Group { name: "placebo", items: untreated() },
  ])
  expect comparison.groups.map(group => (group.name, group.observed, group.expected.to_fixed(2)))
    == [("6-MP", 9, "19.25"), ("placebo", 21, "10.75")]

  expect comparison.chi_square.is_near(16.79, 0.005) and comparison.degrees_of_freedom == 1
  expect comparison.p_value.is_near(4.17e-5, 0.005e-5)
}

test "groups that are the same don't differ" {
  comparison = compare(groups_of([treated(), treated(), treated()]))
  expect comparison.degrees_of_freedom == 2 and comparison.p_value.is_near(1.0, 1e-12)
}

test "a comparison with nothing to go on is refused" {
  expect compare([]) fails :too_few_groups
  expect compare(groups_of([treated()])) fails :too_few_groups
  expect compare(groups_of([treated(), []])) fails :no_evidence
  expect compare(groups_of([[withdrawn(3)], [withdrawn(4)]])) fails :no_evidence
  expect compare(groups_of([[ended(3)], [ended(3)]])) fails :no_evidence
  expect compare(groups_of([treated(), untreated()]), "misspelled") fails :no_evidence
}

test "a group that can't be compared adds no degree of freedom" {
  var lists: List<List<Item>> = [treated(), untreated()]
  lists.insert(each(0, 1, 2), [Item(50, 60, :ended("broke")), Item(50, 70, :withdrawn)])
  comparison = compare(groups_of(lists))
  expect comparison.chi_square.is_near(16.79, 0.005) and comparison.degrees_of_freedom == 1
}

test "two pairs of groups that never overlap add up" {
  later =
    [treated(), untreated()].map(items => items.map(item => Item(50, 50 + item.exit, item.outcome)))
  comparison = compare(groups_of([treated(), later[0], untreated(), later[1]]))
  expect comparison.chi_square.is_near(2.0 * 16.793, 0.001) and comparison.degrees_of_freedom == 2
}

test "with a kind, other endings count as withdrawals" {
  mixed =
    treated().map(item => if item.outcome is :withdrawn { ended(item.exit, "lost") } else { item })
  expect compare(groups_of([mixed, untreated()]), "broke")
    == compare(groups_of([treated(), untreated()]))
  expect compare(groups_of([mixed, untreated()])).groups[0].observed == 21
}

// Returns the statistic for three groups, by inverting the first two groups' covariance matrix.
// It's none if that has no inverse.
fn textbook_statistic(lists: [List<Item>]) -> F64? {
  var excess = [0.0, 0.0], covariance = [[0.0, 0.0], [0.0, 0.0]]
  for time in 0..15 {
    at_risk = lists.map(items => F64(items.count(item => item.is_at_risk(time))))
    endings =
      lists.map(items => F64(items.count(item => item.exit == time and item.outcome is :ended(_))))
    n = at_risk[0] + at_risk[1] + at_risk[2]
    d = endings[0] + endings[1] + endings[2]
    if n < 2.0 { continue }

    for i in 0..2 {
      excess[i] += endings[i] - d * at_risk[i] / n
      for j in 0..2 {
        same = if i == j { 1.0 } else { 0.0 }
        covariance[i][j] += at_risk[i] / n * (same - at_risk[j] / n) * d * (n - d) / (n - 1.0)
      }
    }
  }

  [[a, b], [_, c]] = covariance
  [x, y] = excess
  determinant = a * c - b * b
  if determinant < 1e-12 { none } else { (c * x * x - 2.0 * b * x * y + a * y * y) / determinant }
}

test "three groups match the textbook's formula, in any order" (
  a: List<Sketch>,
  b: List<Sketch>,
  c: List<Sketch>,
) {
  lists = [items_of(a), items_of(b), items_of(c)]
  textbook = textbook_statistic(lists)
  comparison = compare(groups_of(lists)) catch :no_evidence {
    expect textbook is none
    return
  }

  expect comparison.degrees_of_freedom == if textbook is none { 1 } else { 2 }
  if textbook is some(chi_square) { expect comparison.chi_square.is_near(chi_square, 1e-9) }

  observed = comparison.groups.map(group => group.observed)
  expect observed == lists.map(items => items.count(item => item.outcome is :ended(_)))
  expect math.sum_of(comparison.groups, group => group.expected).is_near(F64(observed.sum()), 1e-9)

  turned = compare(groups_of([lists[2].reversed(), lists[0], lists[1]]))
  expect turned.chi_square.is_near(comparison.chi_square, 1e-9)
  expect turned.degrees_of_freedom == comparison.degrees_of_freedom
}
