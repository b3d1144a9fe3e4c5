import ./samples { homes }

fn peak_and_hold(outage_minutes: F64) -> (F64, F64) {
  surge = homes.after(outage_minutes)
  (surge.peak_factor, surge.hold_minutes)
}

test "a longer outage has a higher and longer surge, up to the last point" {
  expect peak_and_hold(0.0) == (1.0, 0.0)
  expect peak_and_hold(30.0) == (1.5, 5.0)
  expect peak_and_hold(60.0) == (2.0, 10.0)
  expect peak_and_hold(120.0) == (2.25, 20.0)
  expect peak_and_hold(9999.0) == (2.5, 30.0)
}

test "a surge holds, and then decays to normal" {
  surge = homes.after(60.0)
  expect surge.factor(each(0, 10)) == 2.0
  expect surge.factor(11) < 2.0
  expect surge.factor(30).is_near(1.3679, 0.0001)
  expect surge.factor(1440) == 1.0
}

test "a surge is over once demand is within 1% of normal" {
  surge = homes.after(60.0)
  expect not surge.is_over(each(0, 10, 102)) and surge.is_over(103)
  expect homes.after(0.0).is_over(0)
}

test "an outage is made up for as its surge decays" {
  surge = homes.after(60.0)
  expect surge.unrecovered_minutes(10) == 60.0
  expect surge.unrecovered_minutes(30).is_near(22.07, 0.01)
  expect surge.unrecovered_minutes(1440).is_near(0.0, 1e-9)
}
