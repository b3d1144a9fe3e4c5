import ./samples { transformer }

test "the rated load settles at the rated rises" {
  heat = transformer.settled(1000.0, 20.0)
  expect heat.oil.is_near(65.0, 1e-9)
  expect heat.winding().is_near(100.0, 1e-9)
}

test "a part load settles where a calculation by hand puts it" {
  heat = transformer.settled(810.0, 30.3)
  expect heat.oil.is_near(63.9, 0.05)
  expect heat.winding().is_near(90.5, 0.05)
}

test "with no load, the core still warms the oil" {
  heat = transformer.settled(0.0, 20.0)
  expect heat.oil.is_near(27.76, 0.005)
  expect heat.winding() == heat.oil
}

test "stepping follows the closed form for a sudden load" {
  var heat = transformer.settled(0.0, 20.0)
  cold_oil = heat.oil
  for minute in 1..=600 {
    heat = transformer.step(heat, 1000.0, 20.0)
    elapsed = F64(minute)
    oil = cold_oil + (65.0 - cold_oil) * (1.0 - (-elapsed / 75.0).exp())
    share = 2.0 * (1.0 - (-elapsed / 14.0).exp()) - (1.0 - (-elapsed / 75.0).exp())
    expect heat.oil.is_near(oil, 1e-9)
    expect heat.winding().is_near(oil + 35.0 * share, 1e-9)
  }
}

test "a time constant under a minute doesn't oscillate" {
  quick = Transformer { ..transformer, oil_minutes: 0.2, winding_minutes: 0.1, k21: 1.0 }
  var heat = quick.settled(0.0, 20.0)
  for _ in 0..10 {
    next = quick.step(heat, 1000.0, 20.0)
    expect heat.winding() <= next.winding() <= 100.0
    heat = next
  }
}

test "kraft paper ages twice as fast for every 6 K over 98 °C" {
  expect Paper.kraft.aging_rate(92.0).is_near(0.5, 1e-9)
  expect Paper.kraft.aging_rate(98.0).is_near(1.0, 1e-9)
  expect Paper.kraft.aging_rate(140.0).is_near(128.0, 1e-9)
}

test "upgraded paper ages normally at 110 °C" {
  expect Paper.upgraded.aging_rate(98.0).is_near(0.282, 0.0005)
  expect Paper.upgraded.aging_rate(110.0).is_near(1.0, 1e-9)
  expect Paper.upgraded.aging_rate(140.0).is_near(17.2, 0.05)
}

test "a limit allows only what's under it" {
  heat = Heat { oil: 90.0, winding_heating: 40.0, flow_cooling: 10.0 }
  expect Limit { winding: 120.1 }.allows(heat)
  expect Limit { winding: 120.1, oil: 90.1 }.allows(heat)
  expect not Limit { winding: 120.0 }.allows(heat)
  expect not Limit { winding: 120.1, oil: 90.0 }.allows(heat)
  expect not Limit { winding: 120.0 }.allows(transformer.settled(1e300, 20.0))
}
