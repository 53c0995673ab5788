// Estimates how long things last, from durations that are partly unfinished.
//
// Describe each subscription, part or ticket as an Item. README.md has examples.

pub module

must only panic explicitly

import ./src/curve
import ./src/estimate
import ./src/groups
import ./src/items
import ./src/log_rank
import ./src/ratios
import ./src/risk
import ./src/shares
import ./src/strata
import ./src/stratified

// `Item(entry, exit, outcome)` describes one thing that was watched.
pub type Item = items.Item
pub type Outcome = items.Outcome
pub type InvalidItem = items.InvalidItem

// `RiskTable(items)` counts the items at risk at every moment.
pub type RiskTable = risk.RiskTable
pub type Counts = risk.Counts

// `Curve(items)` is their Kaplan-Meier curve, with its bands and its median.
// `curve.outlook(age)` is the Curve for an item that has outlasted that age.
pub type Curve = curve.Curve
pub type CurveRow = curve.CurveRow
pub type Median = curve.Median
pub type MedianInterval = curve.MedianInterval

// Each chance comes with its standard error and its confidence band.
pub type Estimate = estimate.Estimate
pub type Band = estimate.Band
pub type Confidence = estimate.Confidence

pub type ShareCurve = shares.ShareCurve
pub type ShareRow = shares.ShareRow

// Returns a curve for each kind of ending that the items have, in the order of the kinds' names.
pub fn cumulative_shares(
  items: [Item],
  confidence: Confidence = estimate.usual_confidence,
) -> Map<Text, ShareCurve> {
  // The only recursion is in multiplying big numbers, and each level halves them.
  claim never panics except ["deep recursion"]
  claim shares.are_shares_of(result, items)

  shares.cumulative_shares(items, confidence)
}

pub type Group = groups.Group
pub type GroupEndings = log_rank.GroupEndings
pub type Comparison = log_rank.Comparison
pub type CannotCompare = log_rank.CannotCompare

// Runs the log-rank test on two or more groups. With a kind, only those endings count, and an item
// that ends in another way is at risk until then.
pub fn compare(groups: [Group], kind: Str? = none) -> Comparison fails CannotCompare {
  claim never panics except [log_rank.statistic_is_not_a_number]
  claim (fails :too_few_groups) == (groups.size < 2)
  claim if succeeds { result.reports_on(groups, kind) }

  log_rank.compare(groups, kind)
}

// `StratifiedItem { stratum, item }` puts an item in a stratum, such as its region.
pub type StratifiedItem = strata.StratifiedItem
pub type StratifiedGroup = strata.StratifiedGroup
pub type StratifiedComparison = stratified.StratifiedComparison
pub type StratumEndings = stratified.StratumEndings
pub type GroupInStratum = stratified.GroupInStratum

// Runs the stratified log-rank test, in which an item is only compared with those of its own
// stratum. The kind and the failures are as for `compare`.
pub fn compare_stratified(groups: [StratifiedGroup], kind: Str? = none) -> StratifiedComparison
    fails CannotCompare {
  claim never panics except [log_rank.statistic_is_not_a_number]
  claim (fails :too_few_groups) == (groups.size < 2)
  claim if succeeds { result.reports_on(groups, kind) }

  stratified.compare_stratified(groups, kind)
}

pub type GroupRatio = ratios.GroupRatio
pub type HazardRatio = ratios.HazardRatio
pub type RatioInterval = ratios.RatioInterval
pub type CannotEstimateRatios = ratios.CannotEstimateRatios

// Returns each group's hazard ratio against `groups[reference]`, in the order given. The kind is as
// for `compare`.
pub fn hazard_ratios(
  groups: [Group],
  reference: Int,
  kind: Str? = none,
  confidence: Confidence = estimate.usual_confidence,
) -> List<GroupRatio> fails CannotEstimateRatios {
  claim never panics
  claim (fails :too_few_groups) == (groups.size < 2)
  claim succeeds == (groups.size >= 2 and 0 <= reference < groups.size)
  claim if succeeds { ratios.are_ratios_of(result, groups, reference, kind) }

  ratios.hazard_ratios(groups, reference, kind, confidence)
}

// The same, but an item is only compared with the reference's items in its own stratum.
pub fn hazard_ratios_stratified(
  groups: [StratifiedGroup],
  reference: Int,
  kind: Str? = none,
  confidence: Confidence = estimate.usual_confidence,
) -> List<GroupRatio> fails CannotEstimateRatios {
  claim never panics
  claim (fails :too_few_groups) == (groups.size < 2)
  claim succeeds == (groups.size >= 2 and 0 <= reference < groups.size)
  claim if succeeds {
    ratios.are_stratified_ratios_of(result, groups, reference, kind)
  }

  ratios.hazard_ratios_stratified(groups, reference, kind, confidence)
}
