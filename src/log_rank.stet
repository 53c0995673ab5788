// The log-rank test of whether groups end at different rates.

part proofs/log_rank

import math

import ./distributions { chi_square_tail }
import ./groups { Group, counted_table, counts_endings, is_counted }
import ./items { Item }
import ./links { LinkSums, Links, is_triangle }
import ./rising { is_rising }
import ./risk { RiskTable }

// `expected` is how many endings the group would have had if all the groups were alike.
pub data GroupEndings { name: Text, observed: Int, expected: F64 }

// `groups` is in the order that they were given. A small `p_value` says that they aren't all alike.
pub data Comparison {
  groups: List<GroupEndings>,
  chi_square: F64,
  degrees_of_freedom: Int,
  p_value: F64,
}

pub spec fn Comparison.reports_on(self, groups: [Group], kind: Str?) -> Bool {
  are_endings_of(@groups, groups, kind)
}

// Whether each group has its own line, in order, with the number of its items' endings that count.
internal spec fn are_endings_of(endings: [GroupEndings], groups: [Group], kind: Str?) -> Bool {
  endings.size == groups.size and every i, group in groups {
    endings[i].name == group.name
      and endings[i].observed == group.items.count(item => is_counted(item, kind))
  }
}

pub type CannotCompare = too_few_groups | no_evidence

CannotCompare is Shown {
  fn text(self) -> Text {
    claim never panics

    match self {
      :too_few_groups => "a comparison needs at least two groups"
      :no_evidence => "no ending that some item outlasted happened while two groups were at risk"
    }
  }
}

// With a kind, only those endings count, and an item that ends in another way is at risk until
// then.
pub fn compare(groups: [Group], kind: Str? = none) -> Comparison fails CannotCompare {
  claim never panics except [statistic_is_not_a_number]
  claim (fails :too_few_groups) == (groups.size < 2)
  claim if succeeds { result.reports_on(groups, kind) }

  if groups.size < 2 { fail :too_few_groups }

  Evidence { tables, endings, links } = gather_evidence(groups, kind)
  excess = endings.map(group => group.excess())
  conclude(endings, excess, links, tables.sorted_indexes((a, b) => a.rows < b.rows))
}

internal fn GroupEndings.excess(self) -> F64 { F64(@observed) - @expected }

// What comes of comparing some groups' items with one another, before a statistic is taken.
internal data Evidence { tables: List<RiskTable>, endings: List<GroupEndings>, links: Links }

internal fn gather_evidence(groups: [Group], kind: Str?) -> Evidence {
  claim are_endings_of(result.endings, groups, kind)
  claim result.tables.size == groups.size and is_triangle(result.links, groups.size)

  tables = groups.map(group => counted_table(group.items, kind))
  times = distinct_ending_times(tables)

  var endings = groups.map(group => GroupEndings { name: group.name, observed: 0, expected: 0.0 })
  var sums = LinkSums(groups.size)
  for done, time in times {
    invariant every i, group in groups {
      endings[i].name == group.name
        and endings[i].observed == endings_among(group.items, kind, times[..done])
    }

    prove every i, group in groups {
      endings_among(group.items, kind, times[..done + 1])
        == endings_among(group.items, kind, times[..done]) + tables[i].at(time).ended
    } by {
      one_more_time(tables[i], group.items, kind, times, done)
    }

    add_time(tables, time, edit endings, edit sums)
  }

  prove every i, group in groups {
    endings_among(group.items, kind, times) == group.items.count(item => is_counted(item, kind))
  } by {
    no_ending_is_missed(tables[i], group.items, kind, times)
  }

  Evidence { tables, endings, links: sums.finish() }
}

// Takes the statistic. Its rounding depends on the order of the groups, so `order` has to sort them
// by their counts. Groups that tie then have all the same numbers, and either can come first.
internal fn conclude(
  take endings: List<GroupEndings>,
  excess: [F64],
  links: Links,
  order: [Int],
) -> Comparison fails CannotCompare {
  proved require excess.size == order.size and is_triangle(links, order.size)
  proved require order.all_distinct(i => i) and every i in order { 0 <= i < order.size }

  claim never (fails :too_few_groups)
  claim if succeeds { identical(result.groups, old endings) }

  (chi_square, degrees_of_freedom) = statistic(order.map(i => excess[i]), in_order(links, order))
  if degrees_of_freedom == 0 { fail :no_evidence }
  if not (0.0 <= chi_square < F64.infinity()) { statistic_is_not_a_number() }

  p_value = chi_square_tail(chi_square, degrees_of_freedom)
  Comparison { groups: endings, chi_square, degrees_of_freedom, p_value }
}

// The statistic is a sum of squares over positive pivots, so only floats that overflowed could lead
// here. The counts are far too small for that, but it isn't proved.
pub fn statistic_is_not_a_number() -> never { panic("the log-rank statistic isn't a number") }

// Returns the links as they'd be if the groups had been given in this order.
fn in_order(links: Links, order: [Int]) -> Links {
  proved require is_triangle(links, order.size) and order.all_distinct(i => i)
  proved require every i in order { 0 <= i < order.size }

  claim is_triangle(result, order.size)

  List.filled_by(order.size, later => {
    order[..later].map(other => links[max(order[later], other)][min(order[later], other)])
  })
}

// Returns each time when any of the tables has an ending, once and in rising order.
fn distinct_ending_times(tables: [RiskTable]) -> List<Int> {
  claim is_rising(result)
  claim every table in tables { has_ending_times(result, table) }

  var times = tables.flat_map(table => table.rows.filter(row => row.ended > 0).map(row => row.time))
  times.sort()
  times.dedup()
  times
}

// If the groups are alike, a time's endings are a random draw from all the items at risk.
fn add_time(tables: [RiskTable], time: Int, edit endings: [GroupEndings], edit sums: LinkSums) {
  proved require endings.size == tables.size and sums.group_count() == tables.size
  proved require every i, table in tables {
    0 <= endings[i].observed + table.at(time).ended <= Int.max_value()
  }

  claim endings.size == tables.size and sums.group_count() == tables.size
  claim every i, table in tables {
    endings[i].name == (old endings)[i].name
      and endings[i].observed == (old endings)[i].observed + table.at(time).ended
  }

  counts = tables.map(table => table.at(time))
  at_risk = F64(counts.sum(group => i128(group.at_risk)))
  ended = F64(counts.sum(group => i128(group.ended)))
  variance = if at_risk > 1.0 { ended * (at_risk - ended) / (at_risk - 1.0) } else { 0.0 }
  sums.add(counts.map(group => Int(group.at_risk)), variance / at_risk.powi(2))

  for i, group in counts {
    endings[i].observed += group.ended
    endings[i].expected += ended * (F64(group.at_risk) / at_risk)
  }
}

// Returns the chi-square statistic and its degrees of freedom, by Gaussian elimination of one group
// at a time. Links are only ever added to, so a pivot is 0 exactly when its group has nothing left
// to be compared with, and no tolerance is needed to find the rank.
fn statistic(take excess: List<F64>, take links: Links) -> (F64, Int) {
  proved require is_triangle(links, excess.size)

  claim result.1 >= 0

  var chi_square = 0.0, degrees_of_freedom = 0
  for last in reverse 0..excess.size {
    own = copy links[last]
    pivot = math.sum(own)
    if pivot == 0.0 { continue }

    chi_square += excess[last].powi(2) / pivot
    degrees_of_freedom += 1
    for i, weight in own {
      excess[i] += excess[last] * weight / pivot
      for j, edit link in links[i] { link += weight * own[j] / pivot }
    }
  }

  (chi_square, degrees_of_freedom)
}
