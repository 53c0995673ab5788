// The few facts about probability distributions that the estimates need.

// Returns the z for which a standard normal variable has this chance of being between -z and z.
pub fn normal_critical_value(confidence: F64) -> F64 {
  require 0.0 < confidence < 1.0

  // The largest float under 1 gives 8.3, and 64 halvings leave less than 1e-18 of the range.
  var low = 0.0, high = 10.0
  for _ in 0..64 {
    middle = (low + high) / 2.0
    if (middle / 2.0.sqrt()).erfc() > 1.0 - confidence { low = middle } else { high = middle }
  }

  high
}

// Returns the chance that a chi-square variable is at least this large.
pub fn chi_square_tail(statistic: F64, degrees_of_freedom: Int) -> F64 {
  require statistic >= 0.0, degrees_of_freedom >= 1

  x = statistic / 2.0
  if x == 0.0 { return 1.0 }

  // Every two degrees of freedom add a term. Its factors could overflow, so it's worked out in
  // logs.
  is_odd = degrees_of_freedom % 2 == 1
  var tail = if is_odd { x.sqrt().erfc() } else { 0.0 }
  for term in 0..degrees_of_freedom / 2 {
    power = F64(term) + if is_odd { 0.5 } else { 0.0 }
    tail += (power * x.ln() - x - (power + 1.0).ln_gamma()).exp()
  }

  min(tail, 1.0)  // Rounding can take the sum just over.
}
