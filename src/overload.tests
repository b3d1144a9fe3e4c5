// Returns the first limit that each minute breaks, or a dot if it breaks none.
fn broken(limits: [Overload], loads: [F64]) -> Text {
  var runs = List.filled(limits.size, Size(0)), marks = ""
  for kva in loads {
    marks.add(count_minute(edit runs, limits, kva).map(i => "{i}") else ".")
  }

  marks
}

test "every minute of a run past its allowance breaks a limit, and a minute under ends the run" {
  loads = [100.0, 100.0, 150.0, 100.0, 99.9, 100.0, 100.0, 100.0]
  expect broken([Overload { kva: 100.0, minutes: 2 }], loads) == "..00...0"
  expect broken([Overload { kva: 100.0, minutes: 0 }], loads) == "0000.000"
  expect broken([Overload { kva: 100.0, minutes: Int.max_value() }], loads) == "........"
  expect broken([], loads) == "........"
}

test "each limit has its own run, and the first listed is named" {
  limits = [Overload { kva: 100.0, minutes: 2 }, Overload { kva: 200.0, minutes: 0 }]
  loads = [200.0, 100.0, 200.0, 100.0]
  expect broken(limits, loads) == "1.00" and broken(limits.reversed(), loads) == "0.01"
}
