// What a stratified comparison's claims mean, in terms of the items alone.

part of stratified

// Whether each group has its total, in order, and the strata are listed as they should be.
pub spec fn StratifiedComparison.reports_on(self, groups: [StratifiedGroup], kind: Str?) -> Bool {
  @overall.groups.size == groups.size
    and (every i, group in groups {
      @overall.groups[i].name == group.name
        and @overall.groups[i].observed == group.items.count(each => is_counted(each.item, kind))
    })
    and are_strata_of(@strata, groups, kind)
}

// Whether each label has its stratum, in order, and each stratum has its own lines.
spec fn are_strata_of(strata: [StratumEndings], groups: [StratifiedGroup], kind: Str?) -> Bool {
  (every group in groups {
    every each in group.items {
      any stratum in strata { stratum.label == each.stratum }
    }
  })
    and (every j in 0..strata.size {
      every i in 0..j { strata[i].label < strata[j].label }
    })
    and every stratum in strata { stratum.reports_on(groups, kind) }
}

// Whether it lists just the groups with items here, in order, with just those items' endings.
spec fn StratumEndings.reports_on(self, groups: [StratifiedGroup], kind: Str?) -> Bool {
  @groups.size > 0
    and (every j in 0..@groups.size {
      every i in 0..j { @groups[i].position < @groups[j].position }
    })
    and (every line in @groups {
      0 <= line.position < groups.size
        and groups[line.position].is_in(@label)
        and line.name == groups[line.position].name
        and line.observed == endings_in(groups[line.position], kind, @label)
    })
    and every position, group in groups {
      not group.is_in(@label) or any line in @groups { line.position == position }
    }
}

spec fn endings_in(group: StratifiedGroup, kind: Str?, label: Str) -> Int {
  group.items_in(label).count(item => is_counted(item, kind))
}
