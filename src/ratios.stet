// Mantel-Haenszel hazard ratios, which say how much faster a group ends than a reference group.

part claims/ratios, proofs/ratios

import ./distributions { normal_critical_value }
import ./estimate { Confidence, usual_confidence }
import ./groups { Group, counted_table, counts_at_risk, counts_endings, is_counted }
import ./items { Item }
import ./rising { is_rising }
import ./risk { Counts, RiskTable }
import ./strata { StratifiedGroup, Stratum, has_every_label, split_into_strata }

// `:finite(2.0)` means ending at twice the reference's rate. It's `:unbounded` if only the group
// had an ending while both were at risk, and `:unknown` if neither did.
pub type HazardRatio = finite(F64) | unbounded | unknown

HazardRatio is Shown {
  fn text(self) -> Text {
    claim never panics

    match self {
      :finite(value) => "{value}"
      :unbounded => "unbounded"
      :unknown => "unknown"
    }
  }
}

pub data RatioInterval { low: F64, high: F64 }

pub data GroupRatio { name: Text, ratio: HazardRatio, interval: RatioInterval? = none }

pub type CannotEstimateRatios = too_few_groups | no_such_reference

CannotEstimateRatios is Shown {
  fn text(self) -> Text {
    claim never panics

    match self {
      :too_few_groups => "hazard ratios need at least two groups"
      :no_such_reference => "there's no group at the reference's position, counting from 0"
    }
  }
}

pub fn hazard_ratios(
  groups: [Group],
  reference: Int,
  kind: Str? = none,
  confidence: Confidence = usual_confidence,
) -> List<GroupRatio> fails CannotEstimateRatios {
  claim (fails :too_few_groups) == (groups.size < 2)
  claim succeeds == (groups.size >= 2 and 0 <= reference < groups.size)
  claim if succeeds { are_ratios_of(result, groups, reference, kind) }

  check_groups_and_reference(groups.size, reference)

  sums = sums_against(groups, reference, kind)
  list_ratios(groups.map(group => group.name), sums, reference, confidence)
}

pub fn hazard_ratios_stratified(
  groups: [StratifiedGroup],
  reference: Int,
  kind: Str? = none,
  confidence: Confidence = usual_confidence,
) -> List<GroupRatio> fails CannotEstimateRatios {
  claim (fails :too_few_groups) == (groups.size < 2)
  claim succeeds == (groups.size >= 2 and 0 <= reference < groups.size)
  claim if succeeds { are_stratified_ratios_of(result, groups, reference, kind) }

  check_groups_and_reference(groups.size, reference)

  sums = sums_over_strata(groups, reference, kind)
  list_ratios(groups.map(group => group.name), sums, reference, confidence)
}

fn check_groups_and_reference(group_count: Int, reference: Int) fails CannotEstimateRatios {
  if group_count < 2 { fail :too_few_groups }
  if not (0 <= reference < group_count) { fail :no_such_reference }
}

// A group's ratio is R/S, and the variance of its logarithm is V/(R·S). NOTES.md has the formulas.
data Sums { r: F64 = 0.0, s: F64 = 0.0, v: F64 = 0.0 }

// Returns each group's sums, from just its items and the reference's. The reference's own are 0.
fn sums_against(groups: [Group], reference: Int, kind: Str?) -> List<Sums> {
  proved require 0 <= reference < groups.size

  claim are_sums_of(result, groups, reference, kind)

  baseline = counted_table(groups[reference].items, kind)
  List.filled_by(groups.size, i => {
    if i == reference { return Sums {} }

    own = counted_table(groups[i].items, kind)
    (r, own_part) = weigh_endings(own, baseline)
    (s, baseline_part) = weigh_endings(baseline, own)
    proof tables_agree(own, groups[i].items, baseline, groups[reference].items, kind)
    proof tables_agree(baseline, groups[reference].items, own, groups[i].items, kind)
    Sums { r, s, v: own_part + baseline_part }
  })
}

// Returns R, and the part of V that comes from the first table's endings. With the tables swapped,
// that's S and the rest of V. Nothing is subtracted, so a sum is 0 only if all its terms are.
fn weigh_endings(own: RiskTable, other: RiskTable) -> (F64, F64) {
  claim is_within(result.0, max_over_times)
  claim (result.0 > 0.0) == has_ending_beside(own.rows, other)

  var weight = 0.0, variance = 0.0
  for done, row in own.rows {
    invariant is_within(weight, max_over_times)
    invariant (weight > 0.0) == has_ending_beside(own.rows[..done], other)

    if row.ended == 0 { continue }

    beside = other.at(row.time)
    at_risk = F64(row.at_risk) + F64(beside.at_risk)
    outlasting = F64(beside.at_risk - beside.ended)
    term = F64(row.ended) * F64(beside.at_risk) / at_risk
    prove if beside.at_risk == 0 { term == 0.0 } else { 1e-18 <= term <= 1e18 }
    weight += term
    variance += F64(row.ended) * F64(row.at_risk) * outlasting / (at_risk * at_risk)
  }

  (weight, variance)
}

// Adds up each group's sums from all the strata.
fn sums_over_strata(groups: [StratifiedGroup], reference: Int, kind: Str?) -> List<Sums> {
  proved require 0 <= reference < groups.size

  claim are_stratified_sums_of(result, groups, reference, kind)

  strata = split_into_strata(groups)
  var totals = List.filled(groups.size, Sums {})
  for done, stratum in strata {
    // The totals are those of the strata so far.
    invariant are_sums_among(totals, groups, reference, kind, strata[..done])

    spec before = totals
    sums = sums_in(stratum, reference, kind)
    add_sums(edit totals, sums, stratum.positions)
    proof one_more_stratum(before, totals, sums, groups, reference, kind, strata, done)
  }

  proof all_strata_are_summed(totals, groups, reference, kind, strata)
  totals
}

// Returns the sums of the stratum's groups, which are all 0 if the reference has no items there.
fn sums_in(stratum: Stratum, reference: Int, kind: Str?) -> List<Sums> {
  proved require stratum.positions.size == stratum.groups.size

  claim are_sums_in(result, stratum, reference, kind)

  match stratum.positions.find(reference) {
    some(here) => sums_against(stratum.groups, here, kind)
    none => List.filled(stratum.groups.size, Sums {})
  }
}

fn add_sums(edit totals: [Sums], sums: [Sums], positions: [Int]) {
  proved require sums.size == positions.size and is_rising(positions)
  proved require every position in positions { 0 <= position < totals.size }
  proved require every total in totals { total.are_within(max_total) }
  proved require every each in sums { each.are_within(max_over_times) }

  claim every total in totals { total.are_within(max_total) }
  claim are_added(old totals, totals, sums, positions)

  for i, position in positions {
    invariant are_added(old totals, totals, sums, positions[..i])

    totals[position].add(sums[i])
  }
}

fn Sums.add(edit self, other: Sums) {
  proved require @are_within(max_total) and other.are_within(max_over_times)

  claim @are_within(max_total)
  claim @are_positive_when(old @r > 0.0 or other.r > 0.0, old @s > 0.0 or other.s > 0.0)

  @r += other.r
  @s += other.s
  @v += other.v
}

fn list_ratios(
  names: [Text],
  sums: [Sums],
  reference: Int,
  confidence: Confidence,
) -> List<GroupRatio> {
  proved require sums.size == names.size and every each in sums { each.are_within(max_total) }

  claim result.size == names.size and every i, group in result {
    group.name == names[i]
      and if i == reference {
        group.is_reference()
      } else {
        group.follows_from(sums[i].r > 0.0, sums[i].s > 0.0)
      }
  }

  critical_value = normal_critical_value(confidence)
  List.filled_by(names.size, i => {
    if i == reference { return GroupRatio { name: names[i], ratio: :finite(1.0) } }

    GroupRatio {
      name: names[i],
      ratio: sums[i].ratio(),
      interval: sums[i].interval(critical_value),
    }
  })
}

fn Sums.ratio(self) -> HazardRatio {
  proved require @are_within(max_total)

  claim if result is :finite(value) {
    value.is_finite() and value >= 0.0 and (value > 0.0) == (@r > 0.0)
  }

  prove if @s > 0.0 { @r / @s <= max_total / @s <= max_total / 1e-18 }
  if @s > 0.0 { :finite(@r / @s) } else if @r > 0.0 { :unbounded } else { :unknown }
}

fn Sums.interval(self, critical_value: F64) -> RatioInterval? {
  if not (@r > 0.0 and @s > 0.0 and @v > 0.0) { return none }

  // The factor is applied in two halves, since it can overflow where a small ratio's edge doesn't.
  half = (critical_value * (@v / (@r * @s)).sqrt() / 2.0).exp()
  ratio = @r / @s
  high = ratio * half * half
  if high.is_finite() { RatioInterval { low: ratio / half / half, high } } else { none }
}
