// The stratified log-rank test, which only compares items that are in the same stratum.

import ./links { add_links, no_links }
import ./log_rank { CannotCompare, Comparison, GroupEndings, conclude, gather_evidence }
import ./risk { Counts }
import ./strata { StratifiedGroup, split_into_strata }

// `overall` adds up all the strata, and `strata` lists them in the order of their labels.
pub data StratifiedComparison { overall: Comparison, strata: List<StratumEndings> }

// `groups` has those with items in this stratum, in the order that they were given.
pub data StratumEndings { label: Text, groups: List<GroupInStratum> }

// `position` is the group's index among all those that were given, since names can repeat.
pub data GroupInStratum { position: Int, name: Text, observed: Int, expected: F64 }

pub fn compare_stratified(groups: [StratifiedGroup], kind: Str? = none) -> StratifiedComparison
    fails CannotCompare {
  if groups.size < 2 { fail :too_few_groups }

  var totals = groups.map(group => GroupEndings { name: group.name, observed: 0, expected: 0.0 })
  var links = no_links(groups.size), strata = List<StratumEndings>()

  // This isn't worked out from the totals, where a large stratum would round a small one's away.
  var excess = List.filled(groups.size, 0.0)

  // Each group's counts, with the index of their stratum. They decide the order for the statistic.
  var counts = List.filled(groups.size, List<(Int, Counts)>())

  for index, stratum in split_into_strata(groups) {
    evidence = gather_evidence(stratum.groups, kind)
    add_links(edit links, evidence.links, stratum.positions)

    var lines = List<GroupInStratum>()
    for i, position in stratum.positions {
      own = evidence.endings[i]
      totals[position].observed += own.observed
      totals[position].expected += own.expected
      excess[position] += own.excess()
      for row in evidence.tables[i].rows { counts[position].push((index, row)) }
      lines.push(GroupInStratum {
        position,
        name: own.name,
        observed: own.observed,
        expected: own.expected,
      })
    }

    strata.push(StratumEndings { label: stratum.label, groups: lines })
  }

  overall = conclude(totals, excess, links, counts.sorted_indexes((a, b) => a < b))
  StratifiedComparison { overall, strata }
}
