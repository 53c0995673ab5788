// The Kaplan-Meier estimate of survival. This file builds a curve, and looks up times in it.

part curve/median, curve/outlook, claims/curve, proofs/curve

must not panic

import ./estimate { Confidence, Estimate, Estimator, usual_confidence }
import ./half { is_close_to, on_true_side_of_half }
import ./items { Item }
import ./risk { Counts, RiskTable, is_event_time, table_ignores_order }

// `survival` is the chance of lasting beyond the row's time, so it includes that time's endings.
pub data CurveRow { counts: Counts, survival: Estimate }

// It has a row for each row of the items' RiskTable, and is flat between them.
pub type Curve { pub readonly rows: List<CurveRow>, confidence: Confidence }
  claim every j in 0..@rows.size {
    every i in 0..j { @rows[i].counts.time < @rows[j].counts.time }
  }

  // Survival never rises.
  claim every j in 0..@rows.size {
    every i in 0..j { @rows[j].survival.value <= @rows[i].survival.value }
  }
  claim every row in @rows { 0.0 <= row.survival.value <= 1.0 }
  claim every row in @rows { row.counts.ended <= row.counts.at_risk }

  // Each value follows from the one before it and the row's counts.
  claim every i, row in @rows {
    is_step(survival_before(@rows, i), row.survival.value, row.counts, i + 1)
  }

Curve is Equal

pub spec fn survival_before(rows: [CurveRow], index: Int) -> F64 {
  if index == 0 { 1.0 } else { rows[index - 1].survival.value }
}

// Survival stays as it was if nothing ended. Otherwise it's multiplied by the part of those at risk
// that didn't end.
spec fn is_step(before: F64, after: F64, counts: Counts, row_count: Int) -> Bool {
  if counts.ended == 0 { return after == before }

  outlasting = F64(counts.at_risk - counts.ended) / F64(counts.at_risk)
  is_close_to(after, before * outlasting, row_count)
}

// Every kind of ending counts.
pub fn Curve.new(items: [Item], confidence: Confidence = usual_confidence) -> Curve {
  claim result.rows.map(row => row.counts) == RiskTable(items).rows
  claim result.confidence == confidence
  claim every row in result.rows { row.counts.is_true_of(items) }
  claim every item in items {
    any row in result.rows { row.counts.time == item.exit }
  }

  Curve.of_counts(RiskTable(items).rows, confidence)
}

// It sees only the counts, so the order of the items can't reach it.
fn Curve.of_counts(table: [Counts], confidence: Confidence) -> Curve {
  proved require every j in 0..table.size {
    every i in 0..j { table[i].time < table[j].time }
  }

  proved require every counts in table { counts.ended <= counts.at_risk }

  claim result.rows.map(row => row.counts) == table and result.confidence == confidence

  estimator = Estimator(confidence)

  var rows = List<CurveRow>(), survival = 1.0, relative_variance = 0.0
  for i, counts in table {
    invariant rows.size == i and identical(survival, survival_before(rows, i))

    // Each row so far has the table's counts.
    invariant every j in 0..i { rows[j].counts == table[j] }

    // Its value follows from them.
    invariant every j, row in rows {
      is_step(survival_before(rows, j), row.survival.value, row.counts, j + 1)
    }

    if counts.ended > 0 {
      survival = after_last_row(survival, table[..=i])
      relative_variance += greenwood_term(counts)
    }

    standard_error = survival * relative_variance.sqrt()
    rows.push(CurveRow { counts, survival: estimator.estimate(survival, standard_error) })
  }

  Curve { rows, confidence }
}

// `before` is survival just before the last of the rows.
fn after_last_row(before: F64, rows: [Counts]) -> F64 {
  proved require 0.0 <= before <= 1.0
  proved require rows.last() is some(last) and last.ended > 0
  proved require every row in rows { row.ended <= row.at_risk }

  claim 0.0 <= result <= before
  claim is_step(before, result, rows[rows.size - 1], rows.size)

  Counts { at_risk, ended, .. } = rows[rows.size - 1]
  prove 0.0 <= F64(at_risk - ended) <= F64(at_risk)
  rounded = before * (F64(at_risk - ended) / F64(at_risk))
  prove 0.0 <= rounded <= before
  min(before, on_true_side_of_half(rounded, rows))
}

// What one time's endings add to the variance of survival, divided by the square of survival.
internal fn greenwood_term(counts: Counts) -> F64 {
  survivors = counts.at_risk - counts.ended

  // The formula divides by zero here. Survival is now 0, and so its variance is too.
  if survivors == 0 { return 0.0 }

  F64(counts.ended) / (F64(counts.at_risk) * F64(survivors))
}

// Returns the chance of lasting beyond a time, or none if the items weren't watched for that long.
pub fn Curve.at(self, time: Int) -> Estimate? {
  claim (result is not none)
    == (@rows.last() is some(last) and (time <= last.counts.time or last.survival.value == 0.0))

  // It's that of the latest row that isn't after the time, or 1 if there's no such row.
  claim if result is some(survival) {
    if @rows.last_where(row => row.counts.time <= time) is some(row) {
      identical(survival, row.survival)
    } else {
      survival == Estimate { value: 1.0, standard_error: 0.0 }
    }
  }

  if time > try @known_until() { return none }

  @after_rows(@rows.partition_point(row => row.counts.time <= time))
}

// Survival once the first `count` rows have passed.
internal fn Curve.after_rows(self, count: Int) -> Estimate {
  require 0 <= count <= @rows.size

  if count == 0 { Estimate { value: 1.0, standard_error: 0.0 } } else { @rows[count - 1].survival }
}

// Nothing is known beyond the last exit, unless nothing was left by then.
internal fn Curve.known_until(self) -> Int? {
  last = try @rows.last()
  if last.survival.value == 0.0 { Int.max_value() } else { last.counts.time }
}
