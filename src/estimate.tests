test "a band holds its estimate, and stays between 0 and 1" (confidence: Confidence) {
  for value in [5e-324, 1e-300, 1e-9, 0.1, 0.5, 0.9, 1.0 - 1e-9, 1.0 - F64.epsilon() / 2.0] {
    for standard_error in [0.0, 1e-300, 1e-17, 1e-9, 0.01, 0.5, 1.0] {
      estimate = Estimator(confidence).estimate(value, standard_error)
      expect estimate.band is some(band) and 0.0 <= band.low <= value <= band.high <= 1.0
    }
  }
}

test "an estimate of 0 or 1 has no band" {
  expect Estimator(0.95).estimate(each(0.0, 1.0), 0.0).band is none
}
