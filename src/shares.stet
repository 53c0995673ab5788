// The Aalen-Johansen estimate of the share of items that has ended in each way.
//
// An item that has ended in one way can't go on to end in another. So a share is smaller than what
// you'd get from a Curve that treats the other kinds of ending as withdrawals.

import ./curve { Curve }
import ./estimate { Confidence, Estimate, Estimator, usual_confidence }
import ./items { Item }

// `ended` counts just this kind's endings, and `share` includes them.
pub data ShareRow { time: Int, at_risk: Int, ended: Int, share: Estimate }

// One kind's cumulative share. It has a row for each time when an item ended in that way.
pub type ShareCurve { pub readonly rows: List<ShareRow>, known_until: Int }
  // A share never falls.
  claim every j in 0..@rows.size {
    every i in 0..j { @rows[i].share.value <= @rows[j].share.value }
  }
  claim every row in @rows { 0.0 <= row.share.value <= 1.0 }

// Returns a curve for each kind of ending that the items have, in the order of the kinds' names.
pub fn cumulative_shares(
  items: [Item],
  confidence: Confidence = usual_confidence,
) -> Map<Text, ShareCurve> {
  var times_by_kind = Map<Text, List<Int>>()
  for item in items {
    if item.outcome is :ended(kind) { times_by_kind.get_or_insert(kind, []).push(item.exit) }
  }

  curve = Curve(items, confidence)
  estimator = Estimator(confidence)
  ended_so_far = running_endings(curve)
  Map.of(times_by_kind.keys().sorted(), kind => {
    (kind, share_curve(times_by_kind[kind].sorted(), curve, ended_so_far, estimator))
  })
}

// Returns the chance of having ended in this way by a time, or none if the items weren't watched
// for that long.
pub fn ShareCurve.at(self, time: Int) -> Estimate? {
  if time > @known_until { return none }

  passed = @rows.partition_point(row => row.time <= time)
  if passed == 0 { Estimate { value: 0.0, standard_error: 0.0 } } else { @rows[passed - 1].share }
}

// For each of the curve's rows, the endings of all kinds up to and including it.
fn running_endings(curve: Curve) -> List<Int> {
  var totals = List<Int>(), total = 0
  for row in curve.rows {
    total += row.counts.ended
    totals.push(total)
  }

  totals
}

// `times` has the sorted time of each ending of one kind, among the items that made the curve.
fn share_curve(
  times: [Int],
  curve: Curve,
  ended_so_far: [Int],
  estimator: Estimator,
) -> ShareCurve {
  var rows = List<ShareRow>(), running = Running {}, share = 0.0, own_endings = 0
  for tied in times.chunks_by(time => time) {
    invariant 0.0 <= share <= 1.0
    invariant every row in rows { 0.0 <= row.share.value <= share }

    time = tied[0]
    index = curve.rows.partition_point(row => row.counts.time < time)
    at_risk = curve.rows[index].counts.at_risk
    own_endings += tied.size

    if own_endings == ended_so_far[index] {
      running = Running.complement_of(curve.rows[index].survival)
    } else {
      running.add_endings(curve.after_rows(index), at_risk, tied.size)
    }

    // Rounding can take a sum just over 1, or a variance just under 0.
    if running.share > share { share = min(running.share, 1.0) }
    standard_error = max(running.variance, 0.0).sqrt()
    rows.push(ShareRow {
      time,
      at_risk,
      ended: tied.size,
      share: estimator.estimate(share, standard_error),
    })
  }

  ShareCurve {
    rows,
    known_until: curve.known_until() else panic("a curve with an ending has a row"),
  }
}

// A share and its variance, by the delta method. `coupling` is the share's covariance with
// survival, divided by survival, which other kinds of ending leave as it is.
type Running { share: F64 = 0.0, variance: F64 = 0.0, coupling: F64 = 0.0 }

// While only one kind of ending has happened, its share is all that survival has lost. A running
// sum would stop a little short of 1, with a band that's made of rounding errors.
fn Running.complement_of(survival: Estimate) -> Running {
  Running {
    share: 1.0 - survival.value,
    variance: survival.standard_error.powi(2),
    coupling: -variance_over_value(survival),
  }
}

// `before` is survival just before these endings.
fn Running.add_endings(edit self, before: Estimate, at_risk: Int, ended: Int) {
  hazard = F64(ended) / F64(at_risk)
  weight = before.value / F64(at_risk)  // What each item that's at risk stands for.

  @share += weight * F64(ended)
  @variance += 2.0 * hazard * before.value * @coupling
    + (hazard * before.standard_error).powi(2)
    + weight * before.value * hazard * (1.0 - hazard)

  @coupling += hazard * (variance_over_value(before) - weight)
}

fn variance_over_value(survival: Estimate) -> F64 {
  if survival.value == 0.0 { 0.0 } else { survival.standard_error.powi(2) / survival.value }
}
