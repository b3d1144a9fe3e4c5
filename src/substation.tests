import ./samples { feeder, study_of, timed }

fn Substation.pass_until(edit self, minute: Size) {
  while @now < minute {
    @pass_minute(List<Cause?>.filled_by(@study.feeders.size, feeder => {
      if @is_waiting(feeder) { :switching } else { none }
    }))
  }
}

test "a substation with no outage stays as it settled" {
  study = study_of([feeder("A", 600.0, []), feeder("B", 400.0, [])])
  var station = Substation.new(study)
  station.pass_until(600)
  expect station.heat.winding().is_near(100.0, 1e-9)
}

test "an outage at the very start finds the transformer warm" {
  study = study_of([feeder("A", 1000.0, [(0, 60)])])
  station = Substation.new(study)
  expect station.kva[0] == 0.0 and station.heat.winding().is_near(100.0, 1e-9)
}

test "a feeder waits from the end of its outage until it's reconnected" {
  study = study_of([feeder("A", 100.0, [(10, 70)])])
  var station = Substation.new(study)
  for minute in 0..80 {
    expect station.is_waiting(0) == (minute >= 70)
    station.pass_until(minute + 1)
  }

  station.reconnect(0)
  expect not station.is_waiting(0)
  surge = samples.homes.after(70.0)
  expect station.closings == [Closing { feeder: 0, off_at: 10, on_at: 80, by_timer: false, surge }]
}

test "the timers' closings are all planned first, by feeder, however late they are" {
  study = study_of([
    feeder("A", 10.0, [(0, 60)]),
    timed(feeder("S", 10.0, [(0, 63)])),
    timed(feeder("T", 10.0, [(0, 59)])),
  ])
  var station = Substation.with_timers(study)
  station.pass_until(60)
  station.reconnect(0)
  expect station.closings.map(it => it.on_at) == [63, 59, 60]
}

test "waiting makes the surge larger" {
  study = study_of([feeder("A", 100.0, [(10, 70)]), feeder("B", 50.0, [])])
  var station = Substation.new(study)
  station.pass_until(130)
  station.reconnect(0)
  expect [9, 10, 129, 130, 150].map(minute => station.kva[minute])
    == [150.0, 50.0, 50.0, 275.0, 275.0]
}

test "a few minutes of power between two outages don't reset the surge" {
  study = study_of([feeder("A", 100.0, [(10, 70), (75, 135)])])
  var station = Substation.new(study)
  for minute in [70, 135] {
    station.pass_until(minute)
    station.reconnect(0)
  }

  expect [74, 75, 135].map(minute => station.kva[minute]) == [200.0, 0.0, 225.0]
}

test "the look-ahead sees a surge that only overheats after some minutes" {
  look_ahead = each(2, 120)
  study = Study {
    ..study_of([feeder("A", 800.0, [(0, 60)])]),
    minutes: 720 - look_ahead,
    look_ahead,
  }

  var station = Substation.new(study)
  station.pass_until(60)
  expect station.fits(0) == (look_ahead == 2)
}
