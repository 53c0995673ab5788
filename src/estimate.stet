// An estimated chance, and how far off it may be.

import ./distributions { normal_critical_value }

// The chance that a band is meant to have of holding the truth, such as 0.95.
pub type Confidence = F64 where 0.0 < it < 1.0

pub const usual_confidence: Confidence = 0.95

pub data Band { low: F64, high: F64 }

// There's no band if the value is 0 or 1. The standard error is then 0, or next to it, however few
// the items are, and a band with no width would claim a certainty that the data doesn't give.
pub data Estimate { value: F64, standard_error: F64, band: Band? = none }

// Gives estimates their bands, all at one level of confidence.
pub type Estimator { critical_value: F64 }

pub fn Estimator.new(confidence: Confidence) -> Estimator {
  Estimator { critical_value: normal_critical_value(confidence) }
}

// The band is symmetric in ln(-ln(value)), which keeps it between 0 and 1.
pub fn Estimator.estimate(self, value: F64, standard_error: F64) -> Estimate {
  claim identical(result.value, value)
  claim (result.band is not none) == (0.0 < value < 1.0)

  if not (0.0 < value < 1.0) { return Estimate { value, standard_error } }

  stretch = (@critical_value * (standard_error / value) / -value.ln()).exp()
  band = Band { low: value.pow(stretch), high: value.pow(1.0 / stretch) }
  Estimate { value, standard_error, band }
}
