// A slow, plain model of the whole program, to compare it with on generated studies. It keeps a
// breaker for each feeder, and looks ahead by running a copy of itself. It calls none of the code.
import ./outcome { Outcome }
import ./restoration
import ./samples
import ./study { Feeder, Outage, Study }
import ./thermal { Limit }

const study_minutes = 200

type Tens = Int where 0 <= it <= 12
type Load = Int where 0 <= it <= 9

// Times are in tens of minutes, so that outages often touch, overlap and tie.
data DrawnOutage { start: Tens, length: Tens }
data DrawnFeeder { is_essential: Bool, load: Load, outages: [DrawnOutage?; 2] }
data Drawn { feeders: [DrawnFeeder?; 4], look_ahead: Tens, limit: Tens, oil_limit: Tens? }

fn normal_kva(load: Load, minute: Int) -> F64 { F64(load) * (40.0 + F64(minute % 170) / 10.0) }
fn air_at(minute: Int) -> F64 { 15.0 + F64(minute) / 20.0 }

fn Drawn.study(self) -> Study {
  look_ahead = 1 + 5 * @look_ahead
  Study {
    ..samples.study_of([]),
    minutes: study_minutes,
    look_ahead,
    limit: Limit {
      winding: 70.0 + 5.0 * F64(@limit),
      oil: @oil_limit.map(tens => 45.0 + 3.0 * F64(tens)),
    },
    air: List.filled_by(study_minutes + look_ahead, minute => air_at(minute)),
    feeders: @feeders.filter_map(it => it).map(feeder => Feeder {
      name: "",
      is_essential: feeder.is_essential,
      daily_kva: List.filled_by(1440, minute => normal_kva(feeder.load, minute)),
      rebound: samples.homes,
      outages: feeder.outages
        .filter_map(it => it)
        .map(it => Outage { start: 10 * it.start, end: 10 * it.start + 10 + 5 * it.length }),
    }),
  }
}

data Breaker {
  is_on: Bool = true,
  minutes: Int = 0,  // since it was last switched
  cold: F64 = 0.0,   // the minutes of outage that its appliances have to make up for
  extra: Int = 0,
}

data Model { now: Int, oil: F64, fast: F64, slow: F64, breakers: List<Breaker> }

// The peak factor of `samples.homes`, and the share of its surge that's left.
fn Breaker.surge(self) -> (F64, F64) {
  short = min(@cold, 60.0)
  long = min(@cold, 180.0) - short
  hold = short / 6.0 + long / 6.0
  (1.0 + short / 60.0 + long / 240.0, min(1.0, ((hold - F64(@minutes)) / 20.0).exp()))
}

// The rises of the oil and the winding of `samples.transformer` under a steady load.
fn rises(kva: F64) -> (F64, F64) {
  k = kva / 1000.0
  (45.0 * ((1.0 + 8.0 * k * k) / 9.0).pow(0.8), 35.0 * k.pow(1.3))
}

fn is_scheduled(feeder: Feeder, minute: Int) -> Bool {
  feeder.outages.any(outage => minute >= outage.start and minute < outage.end)
}

fn Model.winding(self) -> F64 { @oil + @fast - @slow }

fn Model.is_cool(self, study: Study) -> Bool {
  @winding() < study.limit.winding and @oil < (study.limit.oil else F64.infinity())
}

fn Model.cut(edit self, study: Study) {
  for i, feeder in study.feeders {
    edit breaker = @breakers[i]
    if breaker.is_on and is_scheduled(feeder, @now) {
      breaker = Breaker {
        ..breaker,
        is_on: false,
        minutes: 0,
        cold: breaker.cold * breaker.surge().1,
      }
    }
  }
}

fn Model.close(edit self, i: Size) {
  edit breaker = @breakers[i]
  breaker = Breaker {
    ..breaker,
    is_on: true,
    minutes: 0,
    cold: breaker.cold + F64(breaker.minutes),
  }
}

fn Model.tick(edit self, study: Study) {
  var kva = 0.0
  for i, feeder in study.feeders {
    edit breaker = @breakers[i]
    if breaker.is_on {
      (peak, share) = breaker.surge()
      kva += feeder.daily_kva[@now] * (1.0 + (peak - 1.0) * share)
    } else if not is_scheduled(feeder, @now) {
      breaker.extra += 1
    }

    breaker.minutes += 1
  }

  (oil_rise, winding_rise) = rises(kva)
  @oil += (air_at(@now) + oil_rise - @oil) * (1.0 - (-1.0 / 75.0).exp())
  @fast += (2.0 * winding_rise - @fast) * (1.0 - (-1.0 / 14.0).exp())
  @slow += (winding_rise - @slow) * (1.0 - (-1.0 / 75.0).exp())
  @now += 1
  @cut(study)
}

fn Model.fits(self, study: Study, i: Size) -> Bool {
  var trial = copy self
  trial.close(i)
  for _ in 0..study.look_ahead {
    if not trial.is_cool(study) { return false }
    trial.tick(study)
  }

  trial.is_cool(study)
}

fn Model.choose(self, study: Study, is_staged: Bool) -> Size? {
  var ready = List<Size>()
  for i, feeder in study.feeders {
    if not @breakers[i].is_on and not is_scheduled(feeder, @now) { ready.push(i) }
  }

  if is_staged {
    ready.retain(i => @fits(study, i))
    ready.sort_by(i => (not study.feeders[i].is_essential, -@breakers[i].minutes))
  }

  ready.first()
}

fn check_against_model(study: Study, is_staged: Bool) {
  station = if is_staged { restoration.staged(study) } else { restoration.all_at_once(study) }
  actual = Outcome.of(station)

  (oil_rise, rise) = rises(study.feeders.sum(feeder => feeder.daily_kva[0]))
  breakers = List.filled(study.feeders.size, Breaker {})
  var model = Model { now: 0, oil: air_at(0) + oil_rise, fast: 2.0 * rise, slow: rise, breakers }
  var order = List<(Int, Int, Int)>(), hot_times = List<Int>()
  var winding_peak = model.winding(), oil_peak = model.oil, life = 0.0
  if not model.is_cool(study) { hot_times.push(0) }
  model.cut(study)
  while model.now < study.minutes {
    while model.choose(study, is_staged) is some(i) {
      order.push((i, model.now - model.breakers[i].minutes, model.now))
      model.close(i)
    }

    model.tick(study)
    expect actual.heats[model.now].winding().is_near(model.winding(), 1e-6)
    winding_peak = max(winding_peak, model.winding())
    oil_peak = max(oil_peak, model.oil)
    life += 2.0.pow((model.winding() - 98.0) / 6.0)
    if not model.is_cool(study) { hot_times.push(model.now) }
  }

  expect actual.interruptions.filter_map(
    it => it.on_at.map(at => (Int(it.feeder), Int(it.off_at), Int(at)))
  ) == order
  expect actual.winding_peak.celsius.is_near(winding_peak, 1e-6)
  expect actual.oil_peak.celsius.is_near(oil_peak, 1e-6)
  expect actual.life_used_minutes.is_near(life, life * 1e-6)
  expect actual.overheated_at.map(it => Int(it)) == hot_times
  for i, breaker in model.breakers {
    expect actual.extra_minutes(i) == breaker.extra
    expect actual.still_off().any(it => it.feeder == i) == not breaker.is_on
  }

  expect actual.is_sound() == (hot_times.is_empty() and model.breakers.all(it => it.is_on))
}

test "the timetable matches the model's" (drawn: Drawn) {
  check_against_model(drawn.study(), is_staged: true)
}

test "reconnecting all at once matches the model" (drawn: Drawn) {
  check_against_model(drawn.study(), is_staged: false)
}

// Generated studies are seldom decided by a look-ahead's last minute, or by a cut that's inside it.
test "the timetable matches the model's when the limit is tight" {
  cut_once: [DrawnOutage?; 2] = [DrawnOutage { start: 0, length: 10 }, none]
  cut_twice: [DrawnOutage?; 2] = [
    DrawnOutage { start: 1, length: 8 },
    DrawnOutage { start: 9, length: 2 },
  ]
  drawn = Drawn {
    feeders: [
      DrawnFeeder { is_essential: false, load: 7, outages: cut_once },
      DrawnFeeder { is_essential: false, load: 6, outages: cut_twice },
      DrawnFeeder { is_essential: true, load: 5, outages: cut_once },
      none,
    ],
    look_ahead: each(0, 1, 3, 12),
    limit: each(0..13),
    oil_limit: none,
  }

  check_against_model(drawn.study(), is_staged: true)
}
