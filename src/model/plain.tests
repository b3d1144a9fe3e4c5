// A slow, plain model of the whole program. It keeps a breaker for each feeder, and looks ahead by
// running a copy of itself. It reads a study's fields, but calls none of the program's code, so
// that one slip can't be in both.
import ../overload { Overload }
import ../rebound { Rebound }
import ../study { Feeder, Study }
import ../thermal { Paper, Transformer }

pub data Breaker {
  is_on: Bool = true,
  minutes: Int = 0,    // since it was last switched
  cold: F64 = 0.0,     // the minutes of outage that its appliances have to make up for
  coldest: F64 = 0.0,  // the most that `cold` has been when it was closed
  extra: Int = 0,
  extra_when_cut: Int = 0,
}

// `minutes` has a reconnection's time off and its extra time, and nothing for a cut.
pub data Switching {
  at: Int,
  action: Text,
  feeder: Int,
  oil: F64,
  winding: F64,
  minutes: List<Int>,
}

pub data Model {
  is_staged: Bool,  // or else it reconnects all at once, and takes no notice of timers
  now: Int,
  oil: F64,
  fast: F64,
  slow: F64,
  breakers: List<Breaker>,
  switchings: List<Switching> = [],
  loads: List<F64> = [],  // of each minute so far
  pause: Int = 0,         // the minutes until the operator can close another breaker
}

// Returns the surge's peak factor, and the share of it that's left. Each point of growth adds a
// ramp.
fn Breaker.surge(self, rebound: Rebound) -> (F64, F64) {
  var peak = 1.0, hold = 0.0
  var last_minutes = 0.0, last_peak = 1.0, last_hold = 0.0
  for point in rebound.growth {
    ramp = (@cold - last_minutes) / (point.outage_minutes - last_minutes)
    peak += ramp.clamp(0.0, 1.0) * (point.peak_factor - last_peak)
    hold += ramp.clamp(0.0, 1.0) * (point.hold_minutes - last_hold)
    last_minutes = point.outage_minutes
    last_peak = point.peak_factor
    last_hold = point.hold_minutes
  }

  (peak, min(1.0, ((hold - F64(@minutes)) / rebound.decay_minutes).exp()))
}

// The rises of the oil and the winding under a steady load.
fn rises(unit: Transformer, kva: F64) -> (F64, F64) {
  k = kva / unit.rated_kva
  losses = (k * k * unit.loss_ratio + 1.0) / (unit.loss_ratio + 1.0)
  (unit.oil_rise * losses.pow(unit.oil_exponent), unit.winding_rise * k.pow(unit.winding_exponent))
}

// The share of the way to its goal that a lag covers in a minute.
fn lag(time_constant: F64) -> F64 { 1.0 - (-1.0 / time_constant).exp() }

fn aging(paper: Paper, winding: F64) -> F64 {
  match paper {
    :kraft => 2.0.pow((winding - 98.0) / 6.0)
    :upgraded => (15_000.0 * (winding - 110.0) / (383.0 * (winding + 273.0))).exp()
  }
}

fn is_scheduled(feeder: Feeder, minute: Int) -> Bool {
  feeder.schedule.outages.any(outage => minute >= outage.start and minute < outage.end)
}

fn Model.new(study: Study, is_staged: Bool) -> Model {
  (oil_rise, rise) = rises(study.transformer, study.feeders.sum(feeder => feeder.daily_kva[0]))
  Model {
    is_staged,
    now: 0,
    oil: study.air[0] + oil_rise,
    fast: study.transformer.k21 * rise,
    slow: (study.transformer.k21 - 1.0) * rise,
    breakers: List.filled(study.feeders.size, Breaker {}),
  }
}

fn Model.winding(self) -> F64 { @oil + @fast - @slow }

fn Model.is_cool(self, study: Study) -> Bool {
  @winding() + 1e-9 <= study.limit.winding and @oil + 1e-9 <= (study.limit.oil else F64.infinity())
}

fn Model.log(edit self, action: Str, feeder: Int, minutes: [Int]) {
  @switchings.push(Switching { at: @now, action, feeder, oil: @oil, winding: @winding(), minutes })
}

fn Model.cut(edit self, study: Study) {
  for i, feeder in study.feeders {
    edit breaker = @breakers[i]
    if breaker.is_on and is_scheduled(feeder, @now) {
      breaker = Breaker {
        ..breaker,
        is_on: false,
        minutes: 0,
        cold: breaker.cold * breaker.surge(feeder.rebound).1,
        extra_when_cut: breaker.extra,
      }

      @log("off", i, [])
    }
  }
}

fn Model.run_timers(edit self, study: Study) {
  for i, feeder in study.feeders {
    if feeder.has_timer and not @breakers[i].is_on and not is_scheduled(feeder, @now) {
      @close(i, "timer")
    }
  }
}

fn Model.close(edit self, i: Size, action: Str = "on") {
  @log(action, i, [@breakers[i].minutes, @breakers[i].extra - @breakers[i].extra_when_cut])
  edit breaker = @breakers[i]
  breaker = Breaker {
    ..breaker,
    is_on: true,
    minutes: 0,
    cold: breaker.cold + F64(breaker.minutes),
  }

  breaker.coldest = max(breaker.coldest, breaker.cold)
}

fn Model.tick(edit self, study: Study) {
  var kva = 0.0
  for i, feeder in study.feeders {
    edit breaker = @breakers[i]
    if breaker.is_on {
      (peak, share) = breaker.surge(feeder.rebound)
      kva += feeder.daily_kva[@now] * (1.0 + (peak - 1.0) * share)
    } else if not is_scheduled(feeder, @now) {
      breaker.extra += 1
    }

    breaker.minutes += 1
  }

  @loads.push(kva)
  unit = study.transformer
  (oil_rise, rise) = rises(unit, kva)
  @oil += (study.air[@now] + oil_rise - @oil) * lag(unit.k11 * unit.oil_minutes)
  @fast += (unit.k21 * rise - @fast) * lag(unit.k22 * unit.winding_minutes)
  @slow += ((unit.k21 - 1.0) * rise - @slow) * lag(unit.oil_minutes / unit.k22)
  @now += 1
  if @pause > 0 { @pause -= 1 }
  @cut(study)
  if @is_staged { @run_timers(study) }
}

// Returns the first limit that the minute just gone has broken.
fn Model.broken_limit(self, study: Study) -> Overload? {
  study.overloads.first_where(limit => {
    @loads.size > limit.minutes
      and @loads.last_items(limit.minutes + 1).all(kva => kva > limit.kva - 1e-9)
  })
}

// Returns what closing this breaker would run into, or "nothing".
fn Model.obstacle(self, study: Study, i: Size) -> Text {
  var trial = copy self
  trial.close(i)
  var is_cool = trial.is_cool(study)
  for _ in 0..study.look_ahead {
    trial.tick(study)
    if trial.broken_limit(study) is not none { return "load" }
    is_cool = is_cool and trial.is_cool(study)
  }

  if is_cool { "nothing" } else { "heat" }
}

fn Model.choose(self, study: Study) -> Size? {
  var ready = List<Size>()
  for i, feeder in study.feeders {
    if not @breakers[i].is_on and not is_scheduled(feeder, @now) { ready.push(i) }
  }

  if @is_staged {
    if @pause > 0 { return none }
    ready.retain(i => @obstacle(study, i) == "nothing")
    ready.sort_by(i => (not study.feeders[i].is_essential, -@breakers[i].minutes))
  }

  ready.first()
}

// The model at the study's end, and what it went through.
pub data Run {
  model: Model,
  order: List<(Int, Int, Int)>,  // each reconnection's feeder, and when it went off and came on
  windings: List<F64>,
  oils: List<F64>,
  hot_times: List<Int>,
  // each minute that breaks an overload limit, and the first it breaks
  broken: List<(Int, Overload)>,
  life: F64,
  waits: List<(Int, Text)>,  // for each minute that a feeder waits, the feeder and its obstacle
}

pub fn Run.of(study: Study, is_staged: Bool) -> Run {
  var model = Model.new(study, is_staged)
  var order = List<(Int, Int, Int)>(), hot_times = List<Int>(), life = 0.0
  var windings: List<F64> = [model.winding()], oils: List<F64> = [model.oil]
  var broken = List<(Int, Overload)>(), waits = List<(Int, Text)>()
  if not model.is_cool(study) { hot_times.push(0) }
  model.cut(study)
  while model.now < study.minutes {
    while model.choose(study) is some(i) {
      order.push((i, model.now - model.breakers[i].minutes, model.now))
      model.close(i)
      model.pause = study.reconnection_gap
    }

    for i, feeder in study.feeders {
      if model.breakers[i].is_on or is_scheduled(feeder, model.now) { continue }
      waits.push((i, model.obstacle(study, i)))
    }

    model.tick(study)
    windings.push(model.winding())
    oils.push(model.oil)
    life += aging(study.transformer.paper, model.winding())
    if not model.is_cool(study) { hot_times.push(model.now) }
    if model.broken_limit(study) is some(limit) { broken.push((model.now - 1, limit)) }
  }

  Run { model, order, windings, oils, hot_times, broken, life, waits }
}

// A longer study would show more of what a reconnection does.
fn Run.is_unfinished(self, study: Study) -> Bool {
  for i, breaker in @model.breakers {
    (peak, share) = breaker.surge(study.feeders[i].rebound)
    if breaker.is_on and (peak - 1.0) * share > 0.01 { return true }
  }

  @order.any(((_, _, on_at)) => study.minutes - on_at < study.look_ahead)
}

pub fn highest(values: [F64]) -> F64 { values.max_by(it => it) else panic("never empty") }

pub fn clock(minute: Int) -> Text {
  "1970-01-01 {(minute / 60).zero_pad(2)}:{(minute % 60).zero_pad(2)}"
}

// The lines that should end a report whose timetable is the first of these runs.
pub fn verdict(study: Study, runs: [Run]) -> List<Text> {
  model = runs[0].model
  limit =
    "winding {study.limit.winding} °C" + (study.limit.oil.map(oil => ", oil {oil} °C") else "")
  var expected = List<Text>()
  if runs[0].hot_times.first() is some(time) {
    expected.push("WARNING: this timetable first reaches the limit ({limit}) at {clock(time)}.")
    expected.push(
      model.line_on_timer(it => it.at < time)
        else "That's outside every look-ahead, and comes from feeders that are already on."
    )
  } else {
    expected.push("This timetable stays under the limit ({limit}).")
  }

  if runs[0].broken.first() is some((minute, broken)) {
    named = "{broken.kva} kVA, {broken.minutes} min"
    expected.push(
      "WARNING: this timetable first breaks an overload limit ({named}) at {clock(minute)}."
    )
    if model.line_on_timer(it => it.at <= minute) is some(line) { expected.push(line) }
  } else if study.overloads.size > 0 {
    expected.push("This timetable keeps to its overload limits.")
  }

  for i, breaker in model.breakers {
    if breaker.is_on { continue }
    expected.push("WARNING: F{i} is still off when the study ends, at {clock(study.minutes)}.")
  }

  closings = model.switchings.filter(it => it.action == "on")
  cuts = model.switchings.filter(it => it.action == "off")
  if closings.any(closing => cuts.any(cut => 0 <= cut.at - closing.at < study.look_ahead)) {
    expected.push("A look-ahead counted on a later cut. If a cut is late or canceled, plan again.")
  }

  if runs.any(run => run.is_unfinished(study)) {
    expected.push("The study ends too soon, so the peaks and aging may miss some surge.")
  }

  expected.append(model.notes_on_rebounds(study))
  expected
}

// A warning's second line, if the last closing in the rows before it is a timer's.
fn Model.line_on_timer(self, is_before: fn(Switching) -> Bool) -> Text? {
  row = try @switchings.last_where(it => it.action != "off" and is_before(it))
  if row.action == "timer" { "That follows a timer's closing at {clock(row.at)}." } else { none }
}

fn Model.notes_on_rebounds(self, study: Study) -> List<Text> {
  var uses = Map<Text, (F64, F64)>()  // each rebound's last point, and its longest outage
  for i, feeder in study.feeders {
    growth = feeder.rebound.growth
    edit use =
      uses.get_or_insert(feeder.rebound_name, (growth[growth.size - 1].outage_minutes, 0.0))
    use.1 = max(use.1, (@breakers[i].coldest + 1e-9).floor())
  }

  var notes = List<Text>()
  for name, (last, longest) in uses {
    if longest <= last { continue }
    notes.push(
      "The surge may be too low: rebound \"{name}\" ends at {last} minutes, "
        + "but is used for {longest}."
    )
  }

  notes
}
