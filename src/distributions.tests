test "critical values match the normal table" {
  expect normal_critical_value(1e-6).is_near(1.2533141373158283e-6, 1e-15)
  expect normal_critical_value(0.5).is_near(0.6744897501960817, 1e-14)
  expect normal_critical_value(0.95).is_near(1.959963984540054, 1e-14)
  expect normal_critical_value(0.99).is_near(2.575829303548901, 1e-14)
  expect normal_critical_value(1.0 - F64.epsilon() / 2.0).is_near(8.2924, 1e-4)
}

// The expected tails are from mpmath, at 30 digits.
test "chi-square tails match the incomplete gamma function" {
  cases = [
    (0.0, 3, 1.0),
    (3.841458820694124, 1, 0.05000000000000006),
    (0.5, 1, 0.4795001221869535),
    (5.0, 2, 0.0820849986238988),
    (7.5, 3, 0.057558451972636406),
    (1.0, 10, 0.9998278843700441),
    (100.0, 7, 1.0787979671702883e-18),
    (2100.0, 2000, 0.05867111137731808),
    (1200.0, 1, 6.0995688148084334e-263),
  ]

  for (statistic, degrees_of_freedom, tail) in cases {
    expect chi_square_tail(statistic, degrees_of_freedom).is_near(tail, tail * 1e-11)
  }
}

// With many degrees of freedom and a small statistic, the terms add up to nearly 1.
test "a chi-square tail is always a chance" {
  for degrees_of_freedom in 1..=300 {
    for statistic in [5e-324, 1e-9, 0.1, 1.0, 3.0, 10.0, 30.0, 100.0, 1e3, F64.max_value()] {
      expect 0.0 <= chi_square_tail(statistic, degrees_of_freedom) <= 1.0
    }
  }
}
