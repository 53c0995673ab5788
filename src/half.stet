// Keeps rounding from deciding whether a curve has fallen to one half.
//
// Curves often land on exactly one half, and a product of floats often misses it. A tolerance would
// mend that, but would also give a median to a curve that stops just short.

import big { Nat }

import ./risk { Counts }

// Takes the survival that floats gave for these rows, and corrects it if need be, so that it's at
// most 0.5 exactly when the true product is.
pub fn on_true_side_of_half(survival: F64, rows: [Counts]) -> F64 {
  proved require every row in rows { row.ended <= row.at_risk }

  claim if survival >= 0.0 { result >= 0.0 and is_close_to(result, survival, rows.size) }

  // Each row rounds twice, which near 0.5 adds up to half an epsilon. This allows twice that.
  if not survival.is_near(0.5, F64(rows.size) * F64.epsilon()) { return survival }

  order = quick_order(rows) else {
    (numerator, denominator) = exact_survival(rows)
    numerator.shl(1).compare(denominator)
  }

  if order == 0 {
    0.5
  } else if order < 0 {
    min(survival, 0.5)
  } else {
    max(survival, just_over_half)
  }
}

// Whether a value is the same as a product of floats. If that's within rounding of one half, which
// is 2.2e-16 for each row, the value may also be nearer to one half, or the next float over it.
pub spec fn is_close_to(value: F64, product: F64, row_count: Int) -> Bool {
  value == product
    or ((product - 0.5).abs() <= F64(row_count) * F64.epsilon()
      and (product <= value <= 0.5000000000000001 or 0.5 <= value <= product))
}

const just_over_half = 0.5 + F64.epsilon() / 2.0

// Returns 1 if survival is surely over one half, and -1 if it's surely under. Rounding to 70 bits
// nearly always settles that, far sooner than multiplying out the exact fraction does.
fn quick_order(rows: [Counts]) -> Int? {
  proved require every row in rows { row.ended <= row.at_risk }

  one = i128(1) << 70

  // Each row rounds down by less than 1, so the truth is from `low` to `low + rows.size`.
  var low = one
  for row in rows {
    invariant 0 <= low <= one

    if row.ended > 0 { low = low * (row.at_risk - row.ended) / row.at_risk }
  }

  if low > one / 2 { 1 } else if low + rows.size < one / 2 { -1 } else { none }
}

// Returns survival as a numerator and a denominator.
fn exact_survival(rows: [Counts]) -> (Nat, Nat) {
  proved require every row in rows { row.ended <= row.at_risk }

  // One row's survivors are often the next row's number at risk, so most factors cancel.
  var powers = Map<Int, Int>()
  for done, row in rows {
    invariant every count, power in powers { count >= 0 and -done <= power <= done }

    powers.get_or_insert(row.at_risk - row.ended, 0) += 1
    powers.get_or_insert(row.at_risk, 0) -= 1
  }

  var above = Deque<Nat>(), below = Deque<Nat>()
  for count, power in powers {
    if power > 0 { above.push_back(Nat.from_u64(u64(count)).pow(power)) }
    if power < 0 { below.push_back(Nat.from_u64(u64(count)).pow(-power)) }
  }

  (product(above), product(below))
}

// Multiplying in rounds keeps the operands alike in size, which is far faster for a long list.
fn product(take factors: Deque<Nat>) -> Nat {
  loop {
    decreases factors.size

    first = factors.pop_front() else return Nat.from_u64(1)
    second = factors.pop_front() else return first
    factors.push_back(first.mul(second))
  }
}
