// The stratified log-rank test, which only compares items that are in the same stratum.

part claims/stratified, proofs/stratified

import ./groups { is_counted }
import ./links { Links, add_links, is_triangle, no_links }
import ./log_rank {
  CannotCompare, Comparison, Evidence, GroupEndings, are_endings_of, conclude, gather_evidence,
  statistic_is_not_a_number,
}
import ./rising { is_rising }
import ./risk { Counts }
import ./strata { StratifiedGroup, Stratum, split_into_strata }

// `overall` adds up all the strata, and `strata` lists them in the order of their labels.
pub data StratifiedComparison { overall: Comparison, strata: List<StratumEndings> }

// `groups` has those with items in this stratum, in the order that they were given.
pub data StratumEndings { label: Text, groups: List<GroupInStratum> }

// `position` is the group's index among all those that were given, since names can repeat.
pub data GroupInStratum { position: Int, name: Text, observed: Int, expected: F64 }

pub fn compare_stratified(groups: [StratifiedGroup], kind: Str? = none) -> StratifiedComparison
    fails CannotCompare {
  claim never panics except [statistic_is_not_a_number]
  claim (fails :too_few_groups) == (groups.size < 2)
  claim if succeeds { result.reports_on(groups, kind) }

  if groups.size < 2 { fail :too_few_groups }

  Findings { totals, links, strata } = compare_within_strata(groups, kind)
  endings = totals.map(total => total.endings)
  excess = totals.map(total => total.excess)
  order = totals.sorted_indexes((a, b) => a.counts < b.counts)
  StratifiedComparison { overall: conclude(endings, excess, links, order), strata }
}

// What all the strata come to, before a statistic is taken.
data Findings { totals: List<Total>, links: Links, strata: List<StratumEndings> }

// One group's numbers, over all the strata so far.
data Total {
  endings: GroupEndings,
  // This isn't worked out from `endings`, where a large stratum would round a small one's away.
  excess: F64 = 0.0,
  // Its tables' rows, each with the index of its stratum. They decide the order for the statistic.
  counts: List<(Int, Counts)> = [],
}

fn Total.new(name: Str) -> Total {
  Total { endings: GroupEndings { name, observed: 0, expected: 0.0 } }
}

// Lists what each stratum shows, and adds that up.
fn compare_within_strata(groups: [StratifiedGroup], kind: Str?) -> Findings {
  claim are_totals_of(result.totals, groups, kind) and is_triangle(result.links, groups.size)
  claim are_strata_of(result.strata, groups, kind)

  strata = split_into_strata(groups)
  var totals = groups.map(group => Total(group.name)), links = no_links(groups.size)
  var listed = List<StratumEndings>()
  for done, stratum in strata {
    invariant are_totals_among(totals, groups, kind, strata[..done])
    invariant is_triangle(links, groups.size) and lists_each(listed, strata[..done], groups, kind)

    proof one_more_stratum(groups, kind, strata, done)
    evidence = gather_evidence(stratum.groups, kind)
    add_links(edit links, evidence.links, stratum.positions)
    add_to_totals(edit totals, evidence, stratum.positions, done)
    lines = list_stratum(stratum, evidence.endings)
    proof lines_are_true(lines, stratum, evidence.endings, groups, kind)
    listed.push(lines)
  }

  Findings { totals, links, strata: listed }
}

fn add_to_totals(edit totals: [Total], evidence: Evidence, positions: [Int], stratum_index: Int) {
  proved require evidence.endings.size == positions.size and evidence.tables.size == positions.size
  proved require is_rising(positions) and every i, position in positions {
    0 <= position < totals.size
      and 0 <= totals[position].endings.observed + evidence.endings[i].observed <= Int.max_value()
  }

  claim totals.size == (old totals).size
  claim every position, total in totals {
    total.endings.name == (old totals)[position].endings.name
      and (positions.has(position)
        or total.endings.observed == (old totals)[position].endings.observed)
  }

  claim every i, position in positions {
    totals[position].endings.observed
      == (old totals)[position].endings.observed + evidence.endings[i].observed
  }

  for i, position in positions {
    edit total = totals[position]
    total.endings.observed += evidence.endings[i].observed
    total.endings.expected += evidence.endings[i].expected
    total.excess += evidence.endings[i].excess()
    for row in evidence.tables[i].rows { total.counts.push((stratum_index, row)) }
  }
}

fn list_stratum(stratum: Stratum, endings: [GroupEndings]) -> StratumEndings {
  proved require endings.size == stratum.positions.size

  claim are_lines_of(result, stratum, endings)

  groups = List.filled_by(endings.size, i => GroupInStratum {
    position: stratum.positions[i],
    name: endings[i].name,
    observed: endings[i].observed,
    expected: endings[i].expected,
  })

  StratumEndings { label: stratum.label, groups }
}
