// Estimates how long things last, from durations that are partly unfinished.
//
// Describe each subscription, part or ticket as an Item. README.md has examples.

pub module

import ./src/curve
import ./src/estimate
import ./src/items
import ./src/risk
import ./src/shares

pub type Item = items.Item
pub type Outcome = items.Outcome
pub type InvalidItem = items.InvalidItem

pub type RiskTable = risk.RiskTable
pub type Counts = risk.Counts

pub type Curve = curve.Curve
pub type CurveRow = curve.CurveRow
pub type Median = curve.Median
pub type MedianInterval = curve.MedianInterval

pub type Estimate = estimate.Estimate
pub type Band = estimate.Band
pub type Confidence = estimate.Confidence

pub type ShareCurve = shares.ShareCurve
pub type ShareRow = shares.ShareRow

// Returns a curve for each kind of ending that the items have, in the order of the kinds' names.
pub fn cumulative_shares(
  items: [Item],
  confidence: Confidence = estimate.usual_confidence,
) -> Map<Text, ShareCurve> {
  shares.cumulative_shares(items, confidence)
}
