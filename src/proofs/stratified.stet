// Why the strata count each of a group's endings once.

part of stratified

spec fn endings_among(group: StratifiedGroup, kind: Str?, strata: [Stratum]) -> Int {
  group.items.count(
    each => is_counted(each.item, kind) and strata.any(stratum => stratum.label == each.stratum)
  )
}

proof fn one_more_stratum(group: StratifiedGroup, kind: Str?, strata: [Stratum], done: Int) {
  require 0 <= done < strata.size and every i in 0..done { strata[i].label < strata[done].label }

  claim endings_among(group, kind, strata[..done + 1])
    == endings_among(group, kind, strata[..done]) + endings_in(group, kind, strata[done].label)
}
