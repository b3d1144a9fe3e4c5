test "the peak load's minute is the first that has it on paper" {
  expect load_peak([0.2, 0.3, 0.1 + 0.2, 0.1]).minute == 1
}
