test "critical values match the normal table" {
  expect normal_critical_value(0.5).is_near(0.6744897501960817, 1e-14)
  expect normal_critical_value(0.95).is_near(1.959963984540054, 1e-14)
  expect normal_critical_value(0.99).is_near(2.575829303548901, 1e-14)
  expect normal_critical_value(1.0 - F64.epsilon() / 2.0).is_near(8.2924, 1e-4)
}
