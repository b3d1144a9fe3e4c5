test "a load that's at a level on paper reaches it" {
  expect 400.0 * 2.3 < 920.0 and reaches(400.0 * 2.3, 920.0)
  expect not reaches(919.999_999, 920.0) and not reaches(0.0, 1e-300)
}

test "each allowance has its own size" {
  expect not is_under(120.0 - 0.9e-9, 120.0) and is_under(120.0 - 1.1e-9, 120.0)
  expect reaches(1000.0 - 0.9e-9, 1000.0) and not reaches(1000.0 - 1.1e-9, 1000.0)
  expect reaches(1.0 - 0.9e-12, 1.0) and not reaches(1.0 - 1.1e-12, 1.0)
  expect whole_minutes(91.0 - 0.9e-9) == 91.0 and whole_minutes(91.0 - 1.1e-9) == 90.0
}
