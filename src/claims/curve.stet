// The rules that compare a curve's answers with one another, or with its items.

part of curve

// Survival never rises from any time to a later one, whether or not they have rows.
pub proof fn survival_never_rises(curve: Curve, earlier: Int, later: Int) {
  require earlier <= later

  claim if curve.at(later) is some(after) {
    curve.at(earlier) is some(before) and 0.0 <= after.value <= before.value <= 1.0
  }
}

// Survival never falls unless an item ends. Withdrawals and late entries leave it as it was.
pub proof fn survival_only_falls_at_endings(
  items: [Item],
  confidence: Confidence,
  earlier: Int,
  later: Int,
) {
  require earlier <= later
  require not items.any(item => item.outcome is :ended(_) and earlier < item.exit <= later)

  spec curve = Curve(items, confidence)

  claim if curve.at(later) is some(after) {
    curve.at(earlier) is some(before) and after.value == before.value
  }

  if curve.at(later) is not none { is_flat_between(curve, earlier, later) }
}

// No ending goes unnoticed. The limits leave out falls that could be lost in rounding.
pub proof fn survival_falls_at_every_ending(curve: Curve, index: Int) {
  require 0 <= index < min(curve.rows.size, 20_000_000)

  spec row = curve.rows[index]
  spec before = survival_before(curve.rows, index)

  claim if 0 < row.counts.ended <= row.counts.at_risk <= 10_000_000 and before >= 1e-50 {
    row.survival.value < before
  }

  claim if 0 < row.counts.ended == row.counts.at_risk { row.survival.value == 0.0 }
}

// The order of the items doesn't matter, even to the rounding.
pub proof fn curve_ignores_order(items: [Item], shuffled: [Item], confidence: Confidence) {
  require is_permutation(items, shuffled)

  claim identical(Curve(items, confidence), Curve(shuffled, confidence))

  table_ignores_order(items, shuffled)
}

// Looking up a time never contradicts the median.
pub proof fn median_agrees_with_lookups(curve: Curve, time: Int) {
  claim if curve.at(time) is some(survival) {
    (survival.value <= 0.5) == (curve.median() is :reached(median) and median <= time)
  }
}

// There's an outlook just when an item was watched beyond the age, and it counts every later exit.
pub proof fn outlook_counts_the_items(items: [Item], confidence: Confidence, age: Int) {
  spec found = Curve(items, confidence).outlook(age)

  claim (found is not none) == (age >= 0 and items.any(item => item.exit > age))
  claim if found is some(outlook) {
    every row in outlook.rows {
      row.counts.time > 0
        and age + row.counts.time <= Int.max_value()
        and Counts { ..row.counts, time: age + row.counts.time }.is_true_of(items)
    }
  }

  claim if found is some(outlook) {
    every item in items {
      item.exit <= age or any row in outlook.rows { age + row.counts.time == item.exit }
    }
  }
}

// However the curve has fallen by the age, an item that has outlasted it is sure to be going now.
pub proof fn outlook_starts_from_one(curve: Curve, age: Int, further: Int) {
  require further <= 0

  claim if curve.outlook(age) is some(outlook) {
    outlook.at(further) == Estimate { value: 1.0, standard_error: 0.0 }
  }
}

// An outlook never guesses at what comes after the last exit, unless its chance has reached 0.
pub proof fn outlook_ends_at_last_exit(
  items: [Item],
  confidence: Confidence,
  age: Int,
  further: Int,
) {
  claim if Curve(items, confidence).outlook(age) is some(outlook) {
    (outlook.at(further) is not none)
      == (items.any(item => item.exit >= age + further)
        or outlook.rows.any(row => row.survival.value == 0.0))
  }
}

// Items that exit by the age make no difference to its outlook, even to the rounding.
pub proof fn outlook_ignores_earlier_exits(items: [Item], confidence: Confidence, age: Int) {
  spec outlasting = items.filter(item => item.exit > age)

  claim identical(Curve(items, confidence).outlook(age), Curve(outlasting, confidence).outlook(age))

  if age >= 0 { same_later_counts(items, outlasting, confidence, age) }
}

// Equal curves give the same answer to every question.
pub proof fn equal_curves_agree(a: Curve, b: Curve, time: Int) {
  require a == b

  claim a.rows == b.rows and a.at(time) == b.at(time)
  claim a.median() == b.median() and a.median_interval() == b.median_interval()
  claim identical(a.outlook(time), b.outlook(time))

  // An outlook is made from just these.
  prove identical(a.confidence, b.confidence)

  if time >= 0 { prove identical(a.counts_after(time), b.counts_after(time)) }
}
