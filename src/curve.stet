// The Kaplan-Meier estimate of survival.

part proofs/curve

must not panic

import ./estimate { Confidence, Estimate, Estimator, usual_confidence }
import ./half { is_close_to, on_true_side_of_half }
import ./items { Item }
import ./risk { Counts, RiskTable, is_event_time, table_ignores_order }

// `survival` is the chance of lasting beyond the row's time, so it includes that time's endings.
pub data CurveRow { counts: Counts, survival: Estimate }

// It has a row for each row of the items' RiskTable, and is flat between them.
pub type Curve { pub readonly rows: List<CurveRow>, confidence: Confidence }
  claim every j in 0..@rows.size {
    every i in 0..j { @rows[i].counts.time < @rows[j].counts.time }
  }

  // Survival never rises.
  claim every j in 0..@rows.size {
    every i in 0..j { @rows[j].survival.value <= @rows[i].survival.value }
  }
  claim every row in @rows { 0.0 <= row.survival.value <= 1.0 }
  claim every row in @rows { row.counts.ended <= row.counts.at_risk }

  // Each value follows from the one before it and the row's counts.
  claim every i, row in @rows {
    is_step(survival_before(@rows, i), row.survival.value, row.counts, i + 1)
  }

Curve is Equal

pub spec fn survival_before(rows: [CurveRow], index: Int) -> F64 {
  if index == 0 { 1.0 } else { rows[index - 1].survival.value }
}

// Survival stays as it was if nothing ended. Otherwise it's multiplied by the part of those at risk
// that didn't end.
spec fn is_step(before: F64, after: F64, counts: Counts, row_count: Int) -> Bool {
  if counts.ended == 0 { return after == before }

  outlasting = F64(counts.at_risk - counts.ended) / F64(counts.at_risk)
  is_close_to(after, before * outlasting, row_count)
}

pub type Median = reached(Int) | not_reached

pub data MedianInterval { low: Median, high: Median }

Median is Shown {
  fn text(self) -> Text {
    match self {
      :reached(time) => "{time}"
      :not_reached => "not reached"
    }
  }
}

// Every kind of ending counts.
pub fn Curve.new(items: [Item], confidence: Confidence = usual_confidence) -> Curve {
  claim result.rows.map(row => row.counts) == RiskTable(items).rows
  claim result.confidence == confidence
  claim every row in result.rows { row.counts.is_true_of(items) }
  claim every item in items {
    any row in result.rows { row.counts.time == item.exit }
  }

  Curve.of_counts(RiskTable(items).rows, confidence)
}

// It sees only the counts, so the order of the items can't reach it.
fn Curve.of_counts(table: [Counts], confidence: Confidence) -> Curve {
  proved require every j in 0..table.size {
    every i in 0..j { table[i].time < table[j].time }
  }

  proved require every counts in table { counts.ended <= counts.at_risk }

  claim result.rows.map(row => row.counts) == table and result.confidence == confidence

  estimator = Estimator(confidence)

  var rows = List<CurveRow>(), survival = 1.0, relative_variance = 0.0
  for i, counts in table {
    invariant rows.size == i and identical(survival, survival_before(rows, i))

    // Each row so far has the table's counts.
    invariant every j in 0..i { rows[j].counts == table[j] }

    // Its value follows from them.
    invariant every j, row in rows {
      is_step(survival_before(rows, j), row.survival.value, row.counts, j + 1)
    }

    if counts.ended > 0 {
      survival = after_last_row(survival, table[..=i])
      relative_variance += greenwood_term(counts)
    }

    standard_error = survival * relative_variance.sqrt()
    rows.push(CurveRow { counts, survival: estimator.estimate(survival, standard_error) })
  }

  Curve { rows, confidence }
}

// Returns the chance of lasting beyond a time, or none if the items weren't watched for that long.
pub fn Curve.at(self, time: Int) -> Estimate? {
  claim (result is not none)
    == (@rows.last() is some(last) and (time <= last.counts.time or last.survival.value == 0.0))

  // It's that of the latest row that isn't after the time, or 1 if there's no such row.
  claim if result is some(survival) {
    if @rows.last_where(row => row.counts.time <= time) is some(row) {
      identical(survival, row.survival)
    } else {
      survival == Estimate { value: 1.0, standard_error: 0.0 }
    }
  }

  if time > try @known_until() { return none }

  @after_rows(@rows.partition_point(row => row.counts.time <= time))
}

// Survival never rises from any time to a later one, whether or not they have rows.
pub proof fn survival_never_rises(curve: Curve, earlier: Int, later: Int) {
  require earlier <= later

  claim if curve.at(later) is some(after) {
    curve.at(earlier) is some(before) and 0.0 <= after.value <= before.value <= 1.0
  }
}

// Survival never falls unless an item ends. Withdrawals and late entries leave it as it was.
pub proof fn survival_only_falls_at_endings(
  items: [Item],
  confidence: Confidence,
  earlier: Int,
  later: Int,
) {
  require earlier <= later
  require not items.any(item => item.outcome is :ended(_) and earlier < item.exit <= later)

  spec curve = Curve(items, confidence)

  claim if curve.at(later) is some(after) {
    curve.at(earlier) is some(before) and after.value == before.value
  }

  if curve.at(later) is not none { is_flat_between(curve, earlier, later) }
}

// No ending goes unnoticed. The limits leave out falls that could be lost in rounding.
pub proof fn survival_falls_at_every_ending(curve: Curve, index: Int) {
  require 0 <= index < min(curve.rows.size, 20_000_000)

  spec row = curve.rows[index]
  spec before = survival_before(curve.rows, index)

  claim if 0 < row.counts.ended <= row.counts.at_risk <= 10_000_000 and before >= 1e-50 {
    row.survival.value < before
  }

  claim if 0 < row.counts.ended == row.counts.at_risk { row.survival.value == 0.0 }
}

// The order of the items doesn't matter, even to the rounding.
pub proof fn curve_ignores_order(items: [Item], shuffled: [Item], confidence: Confidence) {
  require is_permutation(items, shuffled)

  claim identical(Curve(items, confidence), Curve(shuffled, confidence))

  table_ignores_order(items, shuffled)
}

// Returns the first time when survival is one half or less.
pub fn Curve.median(self) -> Median {
  claim (result is :not_reached) == @rows.all(row => row.survival.value > 0.5)
  claim if result is :reached(time) {
    @rows.any(row => row.counts.time == time)
      and @rows.all(row => (row.survival.value <= 0.5) == (row.counts.time >= time))
  }

  @first_time(survival => survival.value <= 0.5)
}

// Looking up a time never contradicts the median.
pub proof fn median_agrees_with_lookups(curve: Curve, time: Int) {
  claim if curve.at(time) is some(survival) {
    (survival.value <= 0.5) == (curve.median() is :reached(median) and median <= time)
  }
}

// Returns the confidence interval for the median: the first times when the band's lower and upper
// edges are one half or less. A curve that drops to 0 has no band there, so that drop can start the
// interval but can't end it.
pub fn Curve.median_interval(self) -> MedianInterval {
  claim @is_first_time(result.low, survival => match survival.band {
    some(band) => band.low <= 0.5
    none => survival.value <= 0.5
  })

  claim @is_first_time(result.high, survival => (survival.band?.high else 1.0) <= 0.5)

  MedianInterval {
    low: @first_time(survival => (survival.band?.low else survival.value) <= 0.5),
    high: @first_time(survival => survival.band is some(band) and band.high <= 0.5),
  }
}

spec fn Curve.is_first_time(self, first: Median, has_fallen: fn(Estimate) -> Bool) -> Bool {
  match first {
    :not_reached => not @rows.any(row => has_fallen(row.survival))
    :reached(time) => @rows.any(row => row.counts.time == time and has_fallen(row.survival))
      and not @rows.any(row => row.counts.time < time and has_fallen(row.survival))
  }
}

fn Curve.first_time(self, has_fallen: fn(Estimate) -> Bool) -> Median {
  row = @rows.first_where(row => has_fallen(row.survival)) else return :not_reached
  :reached(row.counts.time)
}

// Returns the curve for an item that's known to have outlasted an age, with times that count on
// from that age. It's none if the age is negative, or no item was watched beyond it.
pub fn Curve.outlook(self, age: Int) -> Curve? {
  claim (result is not none) == (age >= 0 and @rows.any(row => row.counts.time > age))
  claim if result is some(outlook) {
    outlook.confidence == @confidence and outlook.rows.map(row => row.counts) == @counts_after(age)
  }

  last = try @rows.last()
  if not (0 <= age < last.counts.time) { return none }

  // This starts again from the counts. Dividing by survival at the age wouldn't work where that's 0
  // or too small for a float, and would let rounding decide the median.
  Curve.of_counts(@counts_after(age), @confidence)
}

// Returns the counts after an age, with times that count on from it.
fn Curve.counts_after(self, age: Int) -> List<Counts> {
  proved require age >= 0

  spec past = @rows.size - result.size

  claim past >= 0 and every i, row in @rows { (i < past) == (row.counts.time <= age) }
  claim every i, counts in result {
    counts == Counts { ..@rows[past + i].counts, time: @rows[past + i].counts.time - age }
  }

  later = @rows[@rows.partition_point(row => row.counts.time <= age)..]
  later.map(row => Counts { ..row.counts, time: row.counts.time - age })
}

// There's an outlook just when an item was watched beyond the age, and it counts every later exit.
pub proof fn outlook_counts_the_items(items: [Item], confidence: Confidence, age: Int) {
  spec found = Curve(items, confidence).outlook(age)

  claim (found is not none) == (age >= 0 and items.any(item => item.exit > age))
  claim if found is some(outlook) {
    every row in outlook.rows {
      row.counts.time > 0
        and age + row.counts.time <= Int.max_value()
        and Counts { ..row.counts, time: age + row.counts.time }.is_true_of(items)
    }
  }

  claim if found is some(outlook) {
    every item in items {
      item.exit <= age or any row in outlook.rows { age + row.counts.time == item.exit }
    }
  }
}

// However the curve has fallen by the age, an item that has outlasted it is sure to be going now.
pub proof fn outlook_starts_from_one(curve: Curve, age: Int, further: Int) {
  require further <= 0

  claim if curve.outlook(age) is some(outlook) {
    outlook.at(further) == Estimate { value: 1.0, standard_error: 0.0 }
  }
}

// An outlook never guesses at what comes after the last exit, unless its chance has reached 0.
pub proof fn outlook_ends_at_last_exit(
  items: [Item],
  confidence: Confidence,
  age: Int,
  further: Int,
) {
  claim if Curve(items, confidence).outlook(age) is some(outlook) {
    (outlook.at(further) is not none)
      == (items.any(item => item.exit >= age + further)
        or outlook.rows.any(row => row.survival.value == 0.0))
  }
}

// Items that exit by the age make no difference to its outlook, even to the rounding.
pub proof fn outlook_ignores_earlier_exits(items: [Item], confidence: Confidence, age: Int) {
  spec outlasting = items.filter(item => item.exit > age)

  claim identical(Curve(items, confidence).outlook(age), Curve(outlasting, confidence).outlook(age))

  if age >= 0 { same_later_counts(items, outlasting, confidence, age) }
}

// Equal curves give the same answer to every question.
pub proof fn equal_curves_agree(a: Curve, b: Curve, time: Int) {
  require a == b

  claim a.rows == b.rows and a.at(time) == b.at(time)
  claim a.median() == b.median() and a.median_interval() == b.median_interval()
  claim identical(a.outlook(time), b.outlook(time))

  // An outlook is made from just these.
  prove identical(a.confidence, b.confidence)

  if time >= 0 { prove identical(a.counts_after(time), b.counts_after(time)) }
}

// Survival once the first `count` rows have passed.
internal fn Curve.after_rows(self, count: Int) -> Estimate {
  require 0 <= count <= @rows.size

  if count == 0 { Estimate { value: 1.0, standard_error: 0.0 } } else { @rows[count - 1].survival }
}

// Nothing is known beyond the last exit, unless nothing was left by then.
internal fn Curve.known_until(self) -> Int? {
  last = try @rows.last()
  if last.survival.value == 0.0 { Int.max_value() } else { last.counts.time }
}

// `before` is survival just before the last of the rows.
fn after_last_row(before: F64, rows: [Counts]) -> F64 {
  proved require 0.0 <= before <= 1.0
  proved require rows.last() is some(last) and last.ended > 0
  proved require every row in rows { row.ended <= row.at_risk }

  claim 0.0 <= result <= before
  claim is_step(before, result, rows[rows.size - 1], rows.size)

  Counts { at_risk, ended, .. } = rows[rows.size - 1]
  prove 0.0 <= F64(at_risk - ended) <= F64(at_risk)
  rounded = before * (F64(at_risk - ended) / F64(at_risk))
  prove 0.0 <= rounded <= before
  min(before, on_true_side_of_half(rounded, rows))
}

// What one time's endings add to the variance of survival, divided by the square of survival.
internal fn greenwood_term(counts: Counts) -> F64 {
  survivors = counts.at_risk - counts.ended

  // The formula divides by zero here. Survival is now 0, and so its variance is too.
  if survivors == 0 { return 0.0 }

  F64(counts.ended) / (F64(counts.at_risk) * F64(survivors))
}
