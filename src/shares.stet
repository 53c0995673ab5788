// The Aalen-Johansen estimate of the share of items that has ended in each way.
//
// An item that has ended in one way can't go on to end in another. So a share is smaller than what
// you'd get from a Curve that treats the other kinds of ending as withdrawals.

part proofs/shares

must not panic

import ./curve { Curve, CurveRow }
import ./estimate { Confidence, Estimate, Estimator, usual_confidence }
import ./gaps { Gap, GreenwoodSum, greenwood_sums }
import ./items { Item }
import ./spread { Spread }

// `ended` counts just this kind's endings, and `share` includes them.
pub data ShareRow { time: Int, at_risk: Int, ended: Int, share: Estimate }

// One kind's cumulative share. It has a row for each time when an item ended in that way.
pub type ShareCurve { pub readonly rows: List<ShareRow>, known_until: Int }
  claim every j in 0..@rows.size {
    every i in 0..j { @rows[i].time < @rows[j].time }
  }

  // A share never falls.
  claim every j in 0..@rows.size {
    every i in 0..j { @rows[i].share.value <= @rows[j].share.value }
  }
  claim every row in @rows { 0.0 <= row.share.value <= 1.0 }

ShareCurve is Equal

// Whether each kind of ending that the items have has its curve, and no other kind has.
pub spec fn are_shares_of(shares: Map<Text, ShareCurve>, items: [Item]) -> Bool {
  (every item in items {
    if item.outcome is :ended(kind) { shares.has(kind) }
  }) and every kind, curve in shares { not curve.rows.is_empty() and curve.is_true_of(items, kind) }
}

// Whether the rows are at just the times of this kind's endings, and their numbers are what
// counting the items one by one would give.
pub spec fn ShareCurve.is_true_of(self, items: [Item], kind: Str) -> Bool {
  (every row in @rows {
    row.ended > 0
      and row.ended == items.count(item => ends_as(item, kind) and item.exit == row.time)
      and row.at_risk == items.count(item => item.is_at_risk(row.time))
  })
    and every item in items {
      not ends_as(item, kind) or any row in @rows { row.time == item.exit }
    }
}

spec fn ends_as(item: Item, kind: Str) -> Bool { item.outcome is :ended(own) and own == kind }

// Returns a curve for each kind of ending that the items have, in the order of the kinds' names.
pub fn cumulative_shares(
  items: [Item],
  confidence: Confidence = usual_confidence,
) -> Map<Text, ShareCurve> {
  claim are_shares_of(result, items)
  claim every _, share_curve in result {
    Curve(items, confidence).known_until() == share_curve.known_until
  }

  times_by_kind = ending_times_by_kind(items)
  curve = Curve(items, confidence)
  estimator = Estimator(confidence)
  greenwood = greenwood_sums(curve)
  kinds = times_by_kind.keys().sorted()

  var by_kind = Map<Text, ShareCurve>()
  for done, kind in kinds {
    // Each kind so far has its curve.
    invariant every earlier in kinds[..done] { by_kind.has(earlier) }
    invariant every earlier, shares in by_kind {
      not shares.rows.is_empty()
        and shares.is_true_of(items, earlier)
        and curve.known_until() == shares.known_until
    }

    times = times_by_kind[kind].sorted()
    proof are_in_curve(times, items, kind, curve)
    shares = share_curve(times, curve, greenwood, estimator)
    proof counts_are_true(shares, times, items, kind, curve)
    by_kind[kind] = shares
  }

  by_kind
}

// Returns the chance of having ended in this way by a time, or none if the items weren't watched
// for that long.
pub fn ShareCurve.at(self, time: Int) -> Estimate? {
  claim (result is none) == (time > @known_until)

  // It's that of the latest row that isn't after the time, or 0 if there's no such row.
  claim if result is some(share) {
    if @rows.last_where(row => row.time <= time) is some(row) {
      identical(share, row.share)
    } else {
      share == Estimate { value: 0.0, standard_error: 0.0 }
    }
  }

  if time > @known_until { return none }

  passed = @rows.partition_point(row => row.time <= time)
  if passed == 0 { Estimate { value: 0.0, standard_error: 0.0 } } else { @rows[passed - 1].share }
}

// A share never falls from any time to a later one, whether or not they have rows.
pub proof fn share_never_falls(curve: ShareCurve, earlier: Int, later: Int) {
  require earlier <= later

  claim if curve.at(later) is some(after) {
    curve.at(earlier) is some(before) and 0.0 <= before.value <= after.value <= 1.0
  }
}

// A share is known for just as long as survival is.
pub proof fn share_is_known_with_survival(items: [Item], confidence: Confidence, time: Int) {
  claim if cumulative_shares(items, confidence) returns by_kind
      and Curve(items, confidence) returns curve {
    every _, shares in by_kind { (shares.at(time) is none) == (curve.at(time) is none) }
  }
}

fn ending_times_by_kind(items: [Item]) -> Map<Text, List<Int>> {
  claim every item in items {
    if item.outcome is :ended(kind) { result.has(kind) }
  }

  claim every kind, times in result {
    not times.is_empty() and are_ending_times(times, items, kind)
  }

  var times_by_kind = Map<Text, List<Int>>()
  for done, item in items {
    invariant every earlier in items[..done] {
      if earlier.outcome is :ended(kind) { times_by_kind.has(kind) }
    }

    invariant every kind, times in times_by_kind {
      not times.is_empty()
        and times == items[..done].filter(each => ends_as(each, kind)).map(each => each.exit)
    }

    if item.outcome is :ended(kind) { times_by_kind.get_or_insert(kind, []).push(item.exit) }
  }

  times_by_kind
}

// `times` has the sorted time of each ending of one kind, among the items that made the curve.
fn share_curve(
  times: [Int],
  curve: Curve,
  greenwood: [GreenwoodSum],
  estimator: Estimator,
) -> ShareCurve {
  proved require greenwood.size == curve.rows.size + 1
  proved require not times.is_empty()
    and times.is_sorted()
    and every time in times { has_row(curve, time) }

  claim tallies(result.rows, times, curve)
  claim curve.known_until() == result.known_until

  runs = times.chunks_by(time => time)
  proof runs_of_sorted(times)

  // `passed` is the number of the curve's rows that `running` has been through.
  var rows = List<ShareRow>(), running = RunningShare {}, passed = 0
  for done, tied in runs {
    invariant rows.size == done and 0 <= passed <= curve.rows.size
    invariant every j in 0..done {
      rows[j].time == runs[j][0] and rows[j].ended == runs[j].size and has_at_risk(curve, rows[j])
    }

    invariant 0.0 <= running.share <= 1.0
    invariant every row in rows { 0.0 <= row.share.value <= running.share }

    time = tied[0]
    index = curve.rows.partition_point(row => row.counts.time < time)
    next = curve.rows[index]
    gap = Gap(curve, greenwood, passed, index)
    running.advance(gap, curve.after_rows(index).value, next, tied.size)
    passed = index + 1

    share = estimator.estimate(running.share, running.spread.standard_error(next.survival.value))
    rows.push(ShareRow { time, at_risk: next.counts.at_risk, ended: tied.size, share })
  }

  ShareCurve { rows, known_until: curve.known_until() else never }
}

// One kind's share so far, the share of all the other kinds, and the first one's variance.
type RunningShare { share: F64 = 0.0, others: F64 = 0.0, spread: Spread = Spread() }

// Passes a gap that leaves survival at `before`, and then a row in which `own` of the endings are
// of this kind.
fn RunningShare.advance(edit self, gap: Gap, before: F64, row: CurveRow, own: Size) {
  proved require 0.0 <= @share <= 1.0 and 0.0 <= before <= 1.0 and row.counts.at_risk > 0

  claim old @share <= @share <= 1.0

  // The items at risk stand for equal parts of survival.
  part = before / F64(row.counts.at_risk)
  @spread.pass_gap(gap)
  @spread.pass_endings(row.counts, own, part)
  @others += gap.survival_lost + part * F64(row.counts.ended - own)
  @share = after_endings(@share, part * F64(own), row.survival.value + @others)
}

// The share has grown by `added`, and is now `short_of_one` below 1. Rounding builds up in both
// sums, so the smaller one decides. That keeps the digits of a share near 1, which its band needs.
fn after_endings(share: F64, added: F64, short_of_one: F64) -> F64 {
  proved require 0.0 <= share <= 1.0 and added >= 0.0

  claim share <= result <= 1.0

  // The two sums round differently, and that mustn't make the share fall, or pass 1.
  grown = if short_of_one <= 0.5 { 1.0 - short_of_one } else { share + added }
  grown.clamp(share, 1.0)
}
