// The few facts about probability distributions that the estimates need.

// Returns the z for which a standard normal variable has this chance of being between -z and z.
pub fn normal_critical_value(confidence: F64) -> F64 {
  require 0.0 < confidence < 1.0

  // The largest float under 1 gives 8.3, and 64 halvings leave less than 1e-18 of the range.
  var low = 0.0, high = 10.0
  for _ in 0..64 {
    middle = (low + high) / 2.0
    if (middle / 2.0.sqrt()).erfc() > 1.0 - confidence { low = middle } else { high = middle }
  }

  high
}
