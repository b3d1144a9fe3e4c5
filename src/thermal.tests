import ./samples { transformer }

test "the rated load settles at the rated rises" {
  heat = transformer.settled(1000.0, 20.0)
  expect heat.oil.is_near(65.0, 1e-9)
  expect heat.winding().is_near(100.0, 1e-9)
}

test "a part load settles where a calculation by hand puts it" {
  heat = transformer.settled(810.0, 30.3)
  expect heat.oil.is_near(63.9, 0.05)
  expect heat.winding().is_near(90.5, 0.05)
}

test "with no load, the core still warms the oil" {
  heat = transformer.settled(0.0, 20.0)
  expect heat.oil.is_near(27.76, 0.005)
  expect heat.winding() == heat.oil
}

test "stepping follows the closed form for a sudden load" {
  var heat = transformer.settled(0.0, 20.0)
  cold_oil = heat.oil
  for minute in 1..=600 {
    heat = transformer.step(heat, 1000.0, 20.0)
    elapsed = F64(minute)
    oil = cold_oil + (65.0 - cold_oil) * (1.0 - (-elapsed / 75.0).exp())
    share = 2.0 * (1.0 - (-elapsed / 14.0).exp()) - (1.0 - (-elapsed / 75.0).exp())
    expect heat.oil.is_near(oil, 1e-9)
    expect heat.winding().is_near(oil + 35.0 * share, 1e-9)
  }
}

// The sample's k21 equals its k22, and its oil's time constant equals its flow's. Here no two
// constants are alike, so none can stand in for another.
const unalike = Transformer {
  rated_kva: 800.0,
  oil_rise: 50.0,
  winding_rise: 22.0,
  loss_ratio: 5.0,
  oil_exponent: 0.9,
  winding_exponent: 1.6,
  oil_minutes: 180.0,
  winding_minutes: 4.0,
  k11: 0.7,
  k21: 1.45,
  k22: 3.0,
  paper: :upgraded,
}

test "each constant has its own part in where an overload settles" {
  heat = unalike.settled(1200.0, 25.0)
  expect heat.oil.is_near(120.051, 0.001)
  expect heat.winding_heating.is_near(61.029, 0.001)
  expect heat.flow_cooling.is_near(18.940, 0.001)
}

// The figures come from a separate integration of the differential equations, in steps of 3 ms.
test "each constant has its own part in how quickly it gets there" {
  (minutes, oil, winding) =
    each((1, 31.389, 42.425), (10, 37.501, 70.908), (60, 64.540, 112.055), (240, 106.748, 149.124))
  var heat = unalike.settled(400.0, 10.0)
  for _ in 0..minutes { heat = unalike.step(heat, 1200.0, 25.0) }
  expect heat.oil.is_near(oil, 0.001) and heat.winding().is_near(winding, 0.001)
}

test "a time constant under a minute doesn't oscillate" {
  quick = Transformer { ..transformer, oil_minutes: 0.2, winding_minutes: 0.1, k21: 1.0 }
  var heat = quick.settled(0.0, 20.0)
  for _ in 0..10 {
    next = quick.step(heat, 1000.0, 20.0)
    expect heat.winding() <= next.winding() <= 100.0
    heat = next
  }
}

test "kraft paper ages twice as fast for every 6 K over 98 °C" {
  expect Paper.kraft.aging_rate(92.0).is_near(0.5, 1e-9)
  expect Paper.kraft.aging_rate(98.0).is_near(1.0, 1e-9)
  expect Paper.kraft.aging_rate(140.0).is_near(128.0, 1e-9)
}

test "upgraded paper ages normally at 110 °C" {
  expect Paper.upgraded.aging_rate(98.0).is_near(0.282, 0.0005)
  expect Paper.upgraded.aging_rate(110.0).is_near(1.0, 1e-9)
  expect Paper.upgraded.aging_rate(140.0).is_near(17.2, 0.05)
}

test "a limit allows only what's under it" {
  heat = Heat { oil: 90.0, winding_heating: 40.0, flow_cooling: 10.0 }
  expect Limit { winding: 120.1 }.allows(heat)
  expect Limit { winding: 120.1, oil: 90.1 }.allows(heat)
  expect not Limit { winding: 120.0 }.allows(heat)
  expect not Limit { winding: 120.1, oil: 90.0 }.allows(heat)
  expect not Limit { winding: 120.0 }.allows(transformer.settled(1e300, 20.0))
}

test "a temperature that's short of a limit by less than a billionth has reached it" {
  heat = Heat { oil: 90.0, winding_heating: 40.0, flow_cooling: 10.0 }
  (short_by, is_allowed) = each((0.9e-9, false), (1.1e-9, true))
  expect Limit { winding: 120.0 + short_by }.allows(heat) == is_allowed
  expect Limit { winding: 130.0, oil: 90.0 + short_by }.allows(heat) == is_allowed
}
