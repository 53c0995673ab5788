// The stratified log-rank test, which only compares items that are in the same stratum.

part proofs/stratified

import ./groups { is_counted }
import ./links { add_links, is_triangle, no_links }
import ./log_rank {
  CannotCompare, Comparison, Evidence, GroupEndings, conclude, gather_evidence,
  statistic_is_not_a_number,
}
import ./rising { is_rising }
import ./risk { Counts }
import ./strata { StratifiedGroup, Stratum, split_into_strata }

// `overall` adds up all the strata, and `strata` lists them in the order of their labels.
pub data StratifiedComparison { overall: Comparison, strata: List<StratumEndings> }

// `groups` has those with items in this stratum, in the order that they were given.
pub data StratumEndings { label: Text, groups: List<GroupInStratum> }

// `position` is the group's index among all those that were given, since names can repeat.
pub data GroupInStratum { position: Int, name: Text, observed: Int, expected: F64 }

// Whether each group has its total, each label has its stratum, and each stratum has its own lines.
pub spec fn StratifiedComparison.reports_on(self, groups: [StratifiedGroup], kind: Str?) -> Bool {
  @overall.groups.size == groups.size
    and (every i, group in groups {
      @overall.groups[i].name == group.name
        and @overall.groups[i].observed == group.items.count(each => is_counted(each.item, kind))
    })
    and (every group in groups {
      every each in group.items {
        any stratum in @strata { stratum.label == each.stratum }
      }
    })
    and (every j in 0..@strata.size {
      every i in 0..j { @strata[i].label < @strata[j].label }
    })
    and every stratum in @strata { stratum.reports_on(groups, kind) }
}

// Whether it lists just the groups with items here, in order, with just those items' endings.
spec fn StratumEndings.reports_on(self, groups: [StratifiedGroup], kind: Str?) -> Bool {
  @groups.size > 0
    and (every j in 0..@groups.size {
      every i in 0..j { @groups[i].position < @groups[j].position }
    })
    and (every line in @groups {
      0 <= line.position < groups.size
        and groups[line.position].is_in(@label)
        and line.name == groups[line.position].name
        and line.observed == endings_in(groups[line.position], kind, @label)
    })
    and every position, group in groups {
      not group.is_in(@label) or any line in @groups { line.position == position }
    }
}

spec fn endings_in(group: StratifiedGroup, kind: Str?, label: Str) -> Int {
  group.items_in(label).count(item => is_counted(item, kind))
}

pub fn compare_stratified(groups: [StratifiedGroup], kind: Str? = none) -> StratifiedComparison
    fails CannotCompare {
  claim never panics except [statistic_is_not_a_number]
  claim (fails :too_few_groups) == (groups.size < 2)
  claim if succeeds { result.reports_on(groups, kind) }

  if groups.size < 2 { fail :too_few_groups }

  strata = split_into_strata(groups)
  var totals = groups.map(group => Total {
    endings: GroupEndings { name: group.name, observed: 0, expected: 0.0 },
  })

  var links = no_links(groups.size), listed = List<StratumEndings>()
  for done, stratum in strata {
    invariant is_triangle(links, groups.size) and totals.size == groups.size
    invariant every i, group in groups {
      totals[i].endings.name == group.name
        and totals[i].endings.observed == endings_among(group, kind, strata[..done])
    }

    invariant listed.size == done and every i in 0..done {
      listed[i].label == strata[i].label and listed[i].reports_on(groups, kind)
    }

    prove every group in groups {
      endings_among(group, kind, strata[..done + 1])
        == endings_among(group, kind, strata[..done]) + endings_in(group, kind, stratum.label)
    } by {
      one_more_stratum(group, kind, strata, done)
    }

    evidence = gather_evidence(stratum.groups, kind)
    add_links(edit links, evidence.links, stratum.positions)
    add_to_totals(edit totals, evidence, stratum.positions, done)
    lines = list_stratum(stratum, evidence.endings)
    prove every position in stratum.positions {
      any line in lines.groups { line.position == position }
    }

    prove lines.reports_on(groups, kind)
    listed.push(lines)
  }

  prove every group in groups {
    endings_among(group, kind, strata) == group.items.count(each => is_counted(each.item, kind))
  }

  order = totals.sorted_indexes((a, b) => a.counts < b.counts)
  overall =
    conclude(totals.map(total => total.endings), totals.map(total => total.excess), links, order)
  StratifiedComparison { overall, strata: listed }
}

// One group's numbers, over all the strata so far.
data Total {
  endings: GroupEndings,
  // This isn't worked out from `endings`, where a large stratum would round a small one's away.
  excess: F64 = 0.0,
  // Its tables' rows, each with the index of its stratum. They decide the order for the statistic.
  counts: List<(Int, Counts)> = [],
}

fn add_to_totals(edit totals: [Total], evidence: Evidence, positions: [Int], stratum_index: Int) {
  proved require evidence.endings.size == positions.size and evidence.tables.size == positions.size
  proved require is_rising(positions) and every i, position in positions {
    0 <= position < totals.size
      and 0 <= totals[position].endings.observed + evidence.endings[i].observed <= Int.max_value()
  }

  claim totals.size == (old totals).size
  claim every position, total in totals {
    total.endings.name == (old totals)[position].endings.name
      and (positions.has(position)
        or total.endings.observed == (old totals)[position].endings.observed)
  }

  claim every i, position in positions {
    totals[position].endings.observed
      == (old totals)[position].endings.observed + evidence.endings[i].observed
  }

  for i, position in positions {
    edit total = totals[position]
    total.endings.observed += evidence.endings[i].observed
    total.endings.expected += evidence.endings[i].expected
    total.excess += evidence.endings[i].excess()
    for row in evidence.tables[i].rows { total.counts.push((stratum_index, row)) }
  }
}

fn list_stratum(stratum: Stratum, endings: [GroupEndings]) -> StratumEndings {
  proved require endings.size == stratum.positions.size

  claim result.groups.map(line => line.position) == stratum.positions

  groups = List.filled_by(endings.size, i => GroupInStratum {
    position: stratum.positions[i],
    name: endings[i].name,
    observed: endings[i].observed,
    expected: endings[i].expected,
  })

  StratumEndings { label: stratum.label, groups }
}
