// Mantel-Haenszel hazard ratios, which say how much faster a group ends than a reference group.

import ./distributions { normal_critical_value }
import ./estimate { Confidence, usual_confidence }
import ./log_rank { Group, counted_table }
import ./risk { RiskTable }
import ./strata { StratifiedGroup, split_into_strata }

// `:finite(2.0)` means ending at twice the reference's rate. It's `:unbounded` if only the group
// had an ending while both were at risk, and `:unknown` if neither did.
pub type HazardRatio = finite(F64) | unbounded | unknown

HazardRatio is Shown {
  fn text(self) -> Text {
    claim never panics

    match self {
      :finite(value) => "{value}"
      :unbounded => "unbounded"
      :unknown => "unknown"
    }
  }
}

pub data RatioInterval { low: F64, high: F64 }

pub data GroupRatio { name: Text, ratio: HazardRatio, interval: RatioInterval? = none }

// Whether each group has its own line, in order, and the reference's is 1 with no interval.
pub spec fn are_ratios_of(ratios: [GroupRatio], names: [Text], reference: Int) -> Bool {
  ratios.size == names.size and every i, group in ratios {
    group.name == names[i]
      and (i != reference or (group.ratio == :finite(1.0) and group.interval is none))
  }
}

pub type CannotEstimateRatios = too_few_groups | no_such_reference

CannotEstimateRatios is Shown {
  fn text(self) -> Text {
    claim never panics

    match self {
      :too_few_groups => "hazard ratios need at least two groups"
      :no_such_reference => "there's no group at the reference's position, counting from 0"
    }
  }
}

pub fn hazard_ratios(
  groups: [Group],
  reference: Int,
  kind: Str? = none,
  confidence: Confidence = usual_confidence,
) -> List<GroupRatio> fails CannotEstimateRatios {
  claim (fails :too_few_groups) == (groups.size < 2)
  claim succeeds == (groups.size >= 2 and 0 <= reference < groups.size)
  claim if succeeds {
    are_ratios_of(result, groups.map(group => group.name), reference)
  }

  check_reference(reference, groups.size)

  sums = sums_against(groups, reference, kind)
  list_ratios(groups.map(group => group.name), sums, reference, confidence)
}

pub fn hazard_ratios_stratified(
  groups: [StratifiedGroup],
  reference: Int,
  kind: Str? = none,
  confidence: Confidence = usual_confidence,
) -> List<GroupRatio> fails CannotEstimateRatios {
  claim (fails :too_few_groups) == (groups.size < 2)
  claim succeeds == (groups.size >= 2 and 0 <= reference < groups.size)
  claim if succeeds {
    are_ratios_of(result, groups.map(group => group.name), reference)
  }

  check_reference(reference, groups.size)

  var totals = List.filled(groups.size, Sums {})
  for stratum in split_into_strata(groups) {
    reference_here = stratum.positions.find(reference) else continue
    for i, sums in sums_against(stratum.groups, reference_here, kind) {
      totals[stratum.positions[i]].add(sums)
    }
  }

  list_ratios(groups.map(group => group.name), totals, reference, confidence)
}

fn check_reference(reference: Int, group_count: Int) fails CannotEstimateRatios {
  if group_count < 2 { fail :too_few_groups }
  if not (0 <= reference < group_count) { fail :no_such_reference }
}

// A group's ratio is R/S, and the variance of its logarithm is V/(R·S). NOTES.md has the formulas.
data Sums { r: F64 = 0.0, s: F64 = 0.0, v: F64 = 0.0 }

fn Sums.add(edit self, other: Sums) {
  @r += other.r
  @s += other.s
  @v += other.v
}

// Returns each group's sums, from just its items and the reference's. The reference's own are 0.
fn sums_against(groups: [Group], reference: Int, kind: Str?) -> List<Sums> {
  proved require 0 <= reference < groups.size

  claim result.size == groups.size

  baseline = counted_table(groups[reference].items, kind)
  List.filled_by(groups.size, i => {
    if i == reference { return Sums {} }

    own = counted_table(groups[i].items, kind)
    (r, own_part) = weigh_endings(own, baseline)
    (s, baseline_part) = weigh_endings(baseline, own)
    Sums { r, s, v: own_part + baseline_part }
  })
}

// Returns R, and the part of V that comes from the first table's endings. With the tables swapped,
// that's S and the rest of V. Nothing is subtracted, so a sum is 0 only if all its terms are.
fn weigh_endings(own: RiskTable, other: RiskTable) -> (F64, F64) {
  var weight = 0.0, variance = 0.0
  for row in own.rows {
    if row.ended == 0 { continue }

    beside = other.at(row.time)
    at_risk = F64(row.at_risk) + F64(beside.at_risk)
    outlasting = F64(beside.at_risk - beside.ended)
    weight += F64(row.ended) * F64(beside.at_risk) / at_risk
    variance += F64(row.ended) * F64(row.at_risk) * outlasting / (at_risk * at_risk)
  }

  (weight, variance)
}

fn list_ratios(
  names: [Text],
  sums: [Sums],
  reference: Int,
  confidence: Confidence,
) -> List<GroupRatio> {
  proved require sums.size == names.size

  claim are_ratios_of(result, names, reference)

  critical_value = normal_critical_value(confidence)
  List.filled_by(names.size, i => {
    if i == reference { return GroupRatio { name: names[i], ratio: :finite(1.0) } }

    GroupRatio {
      name: names[i],
      ratio: sums[i].ratio(),
      interval: sums[i].interval(critical_value),
    }
  })
}

fn Sums.ratio(self) -> HazardRatio {
  if @s > 0.0 { :finite(@r / @s) } else if @r > 0.0 { :unbounded } else { :unknown }
}

fn Sums.interval(self, critical_value: F64) -> RatioInterval? {
  if not (@r > 0.0 and @s > 0.0 and @v > 0.0) { return none }

  // The factor is applied in two halves, since it can overflow where a small ratio's edge doesn't.
  half = (critical_value * (@v / (@r * @s)).sqrt() / 2.0).exp()
  ratio = @r / @s
  high = ratio * half * half
  if high.is_finite() { RatioInterval { low: ratio / half / half, high } } else { none }
}
