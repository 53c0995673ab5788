// Why a ratio is finite, and is 0, unbounded or unknown just when it should be.

part of ratios

// No sum over the times of two tables can pass the first, and no total of such sums can pass the
// second. A term is under 1e18, which is lost in rounding when it's added to the first, and a whole
// sum is lost in the same way beside the second. That's what keeps a ratio finite.
const max_over_times = 1e35
const max_total = 1e53

spec fn is_within(sum: F64, limit: F64) -> Bool { sum == 0.0 or 1e-18 <= sum <= limit }

spec fn Sums.are_within(self, limit: F64) -> Bool { is_within(@r, limit) and is_within(@s, limit) }

// Whether R is positive just when the group ends, and S just when the reference does.
spec fn Sums.are_positive_when(self, group_ends: Bool, reference_ends: Bool) -> Bool {
  (@r > 0.0) == group_ends and (@s > 0.0) == reference_ends
}

spec fn has_ending_beside(rows: [Counts], other: RiskTable) -> Bool {
  any row in rows { row.ended > 0 and other.at(row.time).at_risk > 0 }
}

proof fn tables_agree(own: RiskTable, items: [Item], other: RiskTable, others: [Item], kind: Str?) {
  require counts_endings(own, items, kind), counts_at_risk(other, others)

  claim has_ending_beside(own.rows, other) == ends_beside(items, others, kind)
}

spec fn are_sums_of(sums: [Sums], groups: [Group], reference: Int, kind: Str?) -> Bool {
  0 <= reference < groups.size and sums.size == groups.size and every i, group in groups {
    sums[i].are_within(max_over_times)
      and (i == reference
        or sums[i].are_positive_when(
          ends_beside(group.items, groups[reference].items, kind),
          ends_beside(groups[reference].items, group.items, kind),
        ))
  }
}

spec fn are_sums_in(sums: [Sums], stratum: Stratum, reference: Int, kind: Str?) -> Bool {
  match stratum.positions.find(reference) {
    some(here) => are_sums_of(sums, stratum.groups, here, kind)
    none => sums.size == stratum.groups.size
      and every each in sums { each.r == 0.0 and each.s == 0.0 }
  }
}

spec fn are_added(before: [Sums], after: [Sums], sums: [Sums], positions: [Int]) -> Bool {
  after.size == before.size
    and positions.size <= sums.size
    and (every position, total in after {
      positions.has(position) or identical(total, before[position])
    })
    and every i, position in positions {
      0 <= position < after.size
        and after[position].are_positive_when(
          before[position].r > 0.0 or sums[i].r > 0.0,
          before[position].s > 0.0 or sums[i].s > 0.0,
        )
    }
}

spec fn ends_beside_in(
  label: Str,
  group: StratifiedGroup,
  others: StratifiedGroup,
  kind: Str?,
) -> Bool {
  ends_beside(group.items_in(label), others.items_in(label), kind)
}

spec fn ends_beside_among(
  group: StratifiedGroup,
  others: StratifiedGroup,
  kind: Str?,
  strata: [Stratum],
) -> Bool {
  any stratum in strata { ends_beside_in(stratum.label, group, others, kind) }
}

proof fn no_stratum_is_missed(
  group: StratifiedGroup,
  others: StratifiedGroup,
  kind: Str?,
  strata: [Stratum],
) {
  require every each in group.items {
    any stratum in strata { stratum.label == each.stratum }
  }

  claim ends_beside_among(group, others, kind, strata)
    == ends_beside_in_stratum(group, others, kind)
}

// Whether the totals are those of just these strata.
spec fn are_sums_among(
  totals: [Sums],
  groups: [StratifiedGroup],
  reference: Int,
  kind: Str?,
  strata: [Stratum],
) -> Bool {
  0 <= reference < groups.size and totals.size == groups.size and every i, group in groups {
    totals[i].are_within(max_total)
      and (i == reference
        or totals[i].are_positive_when(
          ends_beside_among(group, groups[reference], kind, strata),
          ends_beside_among(groups[reference], group, kind, strata),
        ))
  }
}

proof fn one_more_stratum(
  before: [Sums],
  after: [Sums],
  sums: [Sums],
  groups: [StratifiedGroup],
  reference: Int,
  kind: Str?,
  strata: [Stratum],
  done: Int,
) {
  require 0 <= done < strata.size, strata[done].is_part_of(groups)
  require are_sums_among(before, groups, reference, kind, strata[..done])
  require are_sums_in(sums, strata[done], reference, kind)
  require are_added(before, after, sums, strata[done].positions)
  require every total in after { total.are_within(max_total) }

  claim are_sums_among(after, groups, reference, kind, strata[..done + 1])

  spec label = strata[done].label
  prove every i, group in groups {
    i == reference
      or after[i].are_positive_when(
        before[i].r > 0.0 or ends_beside_in(label, group, groups[reference], kind),
        before[i].s > 0.0 or ends_beside_in(label, groups[reference], group, kind),
      )
  }
}

spec fn are_stratified_sums_of(
  totals: [Sums],
  groups: [StratifiedGroup],
  reference: Int,
  kind: Str?,
) -> Bool {
  0 <= reference < groups.size and totals.size == groups.size and every i, group in groups {
    totals[i].are_within(max_total)
      and (i == reference
        or totals[i].are_positive_when(
          ends_beside_in_stratum(group, groups[reference], kind),
          ends_beside_in_stratum(groups[reference], group, kind),
        ))
  }
}

proof fn all_strata_are_summed(
  totals: [Sums],
  groups: [StratifiedGroup],
  reference: Int,
  kind: Str?,
  strata: [Stratum],
) {
  require are_sums_among(totals, groups, reference, kind, strata)
  require has_every_label(strata, groups)

  claim are_stratified_sums_of(totals, groups, reference, kind)

  prove every group in groups {
    ends_beside_among(group, groups[reference], kind, strata)
        == ends_beside_in_stratum(group, groups[reference], kind)
      and ends_beside_among(groups[reference], group, kind, strata)
        == ends_beside_in_stratum(groups[reference], group, kind)
  } by {
    no_stratum_is_missed(group, groups[reference], kind, strata)  // For R.
    no_stratum_is_missed(groups[reference], group, kind, strata)  // For S.
  }
}
