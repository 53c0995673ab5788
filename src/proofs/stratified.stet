// Why the strata count each of a group's endings once.

part of stratified

spec fn endings_among(group: StratifiedGroup, kind: Str?, strata: [Stratum]) -> Int {
  group.items.count(
    each => is_counted(each.item, kind) and strata.any(stratum => stratum.label == each.stratum)
  )
}

spec fn are_totals_among(
  totals: [Total],
  groups: [StratifiedGroup],
  kind: Str?,
  strata: [Stratum],
) -> Bool {
  totals.size == groups.size and every i, group in groups {
    totals[i].endings.name == group.name
      and totals[i].endings.observed == endings_among(group, kind, strata)
  }
}

spec fn are_totals_of(totals: [Total], groups: [StratifiedGroup], kind: Str?) -> Bool {
  totals.size == groups.size and every i, group in groups {
    totals[i].endings.name == group.name
      and totals[i].endings.observed == group.items.count(each => is_counted(each.item, kind))
  }
}

spec fn lists_each(
  listed: [StratumEndings],
  strata: [Stratum],
  groups: [StratifiedGroup],
  kind: Str?,
) -> Bool {
  listed.size == strata.size and every i, stratum in strata {
    listed[i].label == stratum.label and listed[i].reports_on(groups, kind)
  }
}

proof fn one_more_stratum(groups: [StratifiedGroup], kind: Str?, strata: [Stratum], done: Int) {
  require 0 <= done < strata.size and every i in 0..done { strata[i].label < strata[done].label }

  claim every group in groups {
    endings_among(group, kind, strata[..done + 1])
      == endings_among(group, kind, strata[..done]) + endings_in(group, kind, strata[done].label)
  }
}

spec fn are_lines_of(lines: StratumEndings, stratum: Stratum, endings: [GroupEndings]) -> Bool {
  lines.label == stratum.label
    and lines.groups.map(line => line.position) == stratum.positions
    and lines.groups.size == endings.size
    and every i, line in lines.groups {
      line.name == endings[i].name and line.observed == endings[i].observed
    }
}

proof fn lines_are_true(
  lines: StratumEndings,
  stratum: Stratum,
  endings: [GroupEndings],
  groups: [StratifiedGroup],
  kind: Str?,
) {
  require stratum.is_part_of(groups), are_endings_of(endings, stratum.groups, kind)
  require are_lines_of(lines, stratum, endings)

  claim lines.reports_on(groups, kind)
}
