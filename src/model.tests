// A slow, plain model of the whole program, to compare it with on generated studies. It keeps a
// breaker for each feeder, and looks ahead by running a copy of itself. It calls none of the code.
import ./outcome { Outcome }
import ./overload { Overload }
import ./rebound { Growth, Rebound }
import ./report
import ./restoration
import ./samples
import ./schedule { Outage, Schedule }
import ./study { Feeder, Study }
import ./thermal { Limit, Paper, Transformer }

type Tens = Int where 0 <= it <= 12
type Load = Int where 0 <= it <= 9
type Notch = Int where 0 <= it <= 3

// Times are in tens of minutes, so that outages often touch, overlap and tie.
data DrawnOutage { start: Tens, length: Tens }
data DrawnGrowth { gap: Tens, peak: Notch, hold: Notch }
data DrawnRebound { first: DrawnGrowth, later: [DrawnGrowth?; 2], decay: Notch }
data DrawnOverload { level: Tens, minutes: Tens }
data DrawnTransformer { notches: [Notch; 11], paper: Paper }

// Where no rebound or transformer is drawn, the sample's is used.
data DrawnFeeder {
  is_essential: Bool,
  load: Load,
  outages: [DrawnOutage?; 2],
  rebound: DrawnRebound? = none,
  has_timer: Bool = false,
}

data Drawn {
  feeders: [DrawnFeeder?; 4],
  look_ahead: Tens,
  limit: Tens,
  oil_limit: Tens?,
  transformer: DrawnTransformer? = none,
  tail: Tens? = none,  // if it's drawn, the study ends this soon after the last outage
  overloads: [DrawnOverload?; 2] = [none, none],
  closing_gap: Tens = 0,  // in single minutes
}

fn DrawnRebound.rebound(self) -> Rebound {
  var growth = List<Growth>(), outage_minutes = 0.0
  for point in [@first] + @later.filter_map(it => it) {
    outage_minutes += 5.0 + 10.0 * F64(point.gap)
    peak_factor = [1.7, 2.6, 1.0, 2.1][point.peak]
    growth.push(Growth { outage_minutes, peak_factor, hold_minutes: 12.5 * F64(point.hold) })
  }

  Rebound { growth, decay_minutes: [17.0, 45.0, 4.0, 0.5][@decay] }
}

// Small numbers are drawn most often, so the first choices are the ones that are least alike.
fn DrawnTransformer.transformer(self) -> Transformer {
  Transformer {
    rated_kva: [800.0, 630.0, 1000.0, 1250.0][@notches[0]],
    oil_rise: [50.0, 38.0, 55.0, 45.0][@notches[1]],
    winding_rise: [22.0, 29.0, 17.0, 35.0][@notches[2]],
    loss_ratio: [5.0, 6.5, 11.0, 8.0][@notches[3]],
    oil_exponent: [0.9, 0.75, 1.0, 0.8][@notches[4]],
    winding_exponent: [1.6, 1.2, 2.0, 1.3][@notches[5]],
    oil_minutes: [180.0, 90.0, 210.0, 20.0][@notches[6]],
    winding_minutes: [4.0, 10.0, 7.0, 0.4][@notches[7]],
    k11: [0.7, 1.1, 1.0, 0.5][@notches[8]],
    k21: [1.45, 2.3, 1.0, 2.0][@notches[9]],
    k22: [3.0, 1.8, 1.0, 2.0][@notches[10]],
    paper: @paper,
  }
}

fn normal_kva(load: Load, minute: Int) -> F64 { F64(load) * (40.0 + F64(minute % 170) / 10.0) }
fn air_at(minute: Int) -> F64 { 15.0 + F64(minute) / 20.0 }

// Few drawn studies would have no timer at all, so a test can ask for that.
fn Drawn.study(self, allows_timers: Bool = true) -> Study {
  look_ahead = 1 + 5 * @look_ahead
  drawn_feeders = @feeders.filter_map(it => it)
  feeders = List.filled_by(drawn_feeders.size, i => drawn_feeders[i].feeder("F{i}", allows_timers))
  last_end =
    feeders.flat_map(feeder => feeder.schedule.outages.map(outage => outage.end)).max() else 0
  minutes = @tail.map(tail => last_end + 1 + 5 * tail) else 200
  usual_kva = feeders.sum(feeder => feeder.daily_kva[0])
  Study {
    ..samples.study_of([]),
    minutes,
    look_ahead,
    closing_gap: @closing_gap,
    transformer: @transformer.map(it => it.transformer()) else samples.transformer,
    limit: Limit {
      winding: 70.0 + 5.0 * F64(@limit),
      oil: @oil_limit.map(tens => 45.0 + 3.0 * F64(tens)),
    },
    overloads: @overloads.filter_map(it => it).map(it => {
      Overload { kva: usual_kva * (0.9 + 0.1 * F64(it.level)) + 1.0, minutes: 3 * it.minutes }
    }),
    air: List.filled_by(minutes + look_ahead, minute => air_at(minute)),
    feeders,
  }
}

fn DrawnFeeder.feeder(self, name: Str, allows_timers: Bool) -> Feeder {
  outages = @outages
    .filter_map(it => it)
    .map(it => Outage { start: 10 * it.start, end: 10 * it.start + 10 + 5 * it.length })
  Feeder {
    name,
    is_essential: @is_essential,
    has_timer: allows_timers and @has_timer,
    daily_kva: List.filled_by(1440, minute => normal_kva(@load, minute)),
    rebound_name: if @rebound is none { "homes" } else { "{name}'s" },
    rebound: @rebound.map(it => it.rebound()) else samples.homes,
    schedule: Schedule.of(outages),
  }
}

data Breaker {
  is_on: Bool = true,
  minutes: Int = 0,    // since it was last switched
  cold: F64 = 0.0,     // the minutes of outage that its appliances have to make up for
  coldest: F64 = 0.0,  // the most that `cold` has been when it was closed
  extra: Int = 0,
  extra_when_cut: Int = 0,
}

// `minutes` has a reconnection's time off and its extra time, and nothing for a cut.
data Switching { at: Int, action: Text, feeder: Int, oil: F64, winding: F64, minutes: List<Int> }

data Model {
  is_staged: Bool,  // or else it reconnects all at once, and takes no notice of timers
  now: Int,
  oil: F64,
  fast: F64,
  slow: F64,
  breakers: List<Breaker>,
  switchings: List<Switching> = [],
  loads: List<F64> = [],  // of each minute so far
  pause: Int = 0,         // the minutes until the operator can close another breaker
}

// Returns the surge's peak factor, and the share of it that's left. Each point of growth adds a
// ramp.
fn Breaker.surge(self, rebound: Rebound) -> (F64, F64) {
  var peak = 1.0, hold = 0.0
  var last_minutes = 0.0, last_peak = 1.0, last_hold = 0.0
  for point in rebound.growth {
    ramp = (@cold - last_minutes) / (point.outage_minutes - last_minutes)
    peak += ramp.clamp(0.0, 1.0) * (point.peak_factor - last_peak)
    hold += ramp.clamp(0.0, 1.0) * (point.hold_minutes - last_hold)
    last_minutes = point.outage_minutes
    last_peak = point.peak_factor
    last_hold = point.hold_minutes
  }

  (peak, min(1.0, ((hold - F64(@minutes)) / rebound.decay_minutes).exp()))
}

// The rises of the oil and the winding under a steady load.
fn rises(unit: Transformer, kva: F64) -> (F64, F64) {
  k = kva / unit.rated_kva
  losses = (k * k * unit.loss_ratio + 1.0) / (unit.loss_ratio + 1.0)
  (unit.oil_rise * losses.pow(unit.oil_exponent), unit.winding_rise * k.pow(unit.winding_exponent))
}

// The share of the way to its goal that a lag covers in a minute.
fn lag(time_constant: F64) -> F64 { 1.0 - (-1.0 / time_constant).exp() }

fn aging(paper: Paper, winding: F64) -> F64 {
  match paper {
    :kraft => 2.0.pow((winding - 98.0) / 6.0)
    :upgraded => (15_000.0 * (winding - 110.0) / (383.0 * (winding + 273.0))).exp()
  }
}

fn is_scheduled(feeder: Feeder, minute: Int) -> Bool {
  feeder.schedule.outages.any(outage => minute >= outage.start and minute < outage.end)
}

fn Model.new(study: Study, is_staged: Bool) -> Model {
  (oil_rise, rise) = rises(study.transformer, study.feeders.sum(feeder => feeder.daily_kva[0]))
  Model {
    is_staged,
    now: 0,
    oil: air_at(0) + oil_rise,
    fast: study.transformer.k21 * rise,
    slow: (study.transformer.k21 - 1.0) * rise,
    breakers: List.filled(study.feeders.size, Breaker {}),
  }
}

fn Model.winding(self) -> F64 { @oil + @fast - @slow }

fn Model.is_cool(self, study: Study) -> Bool {
  @winding() + 1e-9 <= study.limit.winding and @oil + 1e-9 <= (study.limit.oil else F64.infinity())
}

fn Model.log(edit self, action: Str, feeder: Int, minutes: [Int]) {
  @switchings.push(Switching { at: @now, action, feeder, oil: @oil, winding: @winding(), minutes })
}

fn Model.cut(edit self, study: Study) {
  for i, feeder in study.feeders {
    edit breaker = @breakers[i]
    if breaker.is_on and is_scheduled(feeder, @now) {
      breaker = Breaker {
        ..breaker,
        is_on: false,
        minutes: 0,
        cold: breaker.cold * breaker.surge(feeder.rebound).1,
        extra_when_cut: breaker.extra,
      }

      @log("off", i, [])
    }
  }
}

fn Model.run_timers(edit self, study: Study) {
  for i, feeder in study.feeders {
    if feeder.has_timer and not @breakers[i].is_on and not is_scheduled(feeder, @now) {
      @close(i, "timer")
    }
  }
}

fn Model.close(edit self, i: Size, action: Str = "on") {
  @log(action, i, [@breakers[i].minutes, @breakers[i].extra - @breakers[i].extra_when_cut])
  edit breaker = @breakers[i]
  breaker = Breaker {
    ..breaker,
    is_on: true,
    minutes: 0,
    cold: breaker.cold + F64(breaker.minutes),
  }

  breaker.coldest = max(breaker.coldest, breaker.cold)
}

fn Model.tick(edit self, study: Study) {
  var kva = 0.0
  for i, feeder in study.feeders {
    edit breaker = @breakers[i]
    if breaker.is_on {
      (peak, share) = breaker.surge(feeder.rebound)
      kva += feeder.daily_kva[@now] * (1.0 + (peak - 1.0) * share)
    } else if not is_scheduled(feeder, @now) {
      breaker.extra += 1
    }

    breaker.minutes += 1
  }

  @loads.push(kva)
  unit = study.transformer
  (oil_rise, rise) = rises(unit, kva)
  @oil += (air_at(@now) + oil_rise - @oil) * lag(unit.k11 * unit.oil_minutes)
  @fast += (unit.k21 * rise - @fast) * lag(unit.k22 * unit.winding_minutes)
  @slow += ((unit.k21 - 1.0) * rise - @slow) * lag(unit.oil_minutes / unit.k22)
  @now += 1
  if @pause > 0 { @pause -= 1 }
  @cut(study)
  if @is_staged { @run_timers(study) }
}

// Returns the first limit that the minute just gone has broken.
fn Model.broken_limit(self, study: Study) -> Overload? {
  study.overloads.first_where(limit => {
    @loads.size > limit.minutes
      and @loads.last_items(limit.minutes + 1).all(kva => kva > limit.kva - 1e-9)
  })
}

// Returns what closing this breaker would run into, or "nothing".
fn Model.obstacle(self, study: Study, i: Size) -> Text {
  var trial = copy self
  trial.close(i)
  var is_cool = trial.is_cool(study)
  for _ in 0..study.look_ahead {
    trial.tick(study)
    if trial.broken_limit(study) is not none { return "load" }
    is_cool = is_cool and trial.is_cool(study)
  }

  if is_cool { "nothing" } else { "heat" }
}

fn Model.choose(self, study: Study) -> Size? {
  var ready = List<Size>()
  for i, feeder in study.feeders {
    if not @breakers[i].is_on and not is_scheduled(feeder, @now) { ready.push(i) }
  }

  if @is_staged {
    if @pause > 0 { return none }
    ready.retain(i => @obstacle(study, i) == "nothing")
    ready.sort_by(i => (not study.feeders[i].is_essential, -@breakers[i].minutes))
  }

  ready.first()
}

// The model at the study's end, and what it went through.
data Run {
  model: Model,
  order: List<(Int, Int, Int)>,  // each reconnection's feeder, and when it went off and came on
  windings: List<F64>,
  oils: List<F64>,
  hot_times: List<Int>,
  // each minute that breaks an overload limit, and the first it breaks
  broken: List<(Int, Overload)>,
  life: F64,
  waits: List<(Int, Text)>,  // for each minute that a feeder waits, the feeder and its obstacle
}

fn Run.of(study: Study, is_staged: Bool) -> Run {
  var model = Model.new(study, is_staged)
  var order = List<(Int, Int, Int)>(), hot_times = List<Int>(), life = 0.0
  var windings: List<F64> = [model.winding()], oils: List<F64> = [model.oil]
  var broken = List<(Int, Overload)>(), waits = List<(Int, Text)>()
  if not model.is_cool(study) { hot_times.push(0) }
  model.cut(study)
  while model.now < study.minutes {
    while model.choose(study) is some(i) {
      order.push((i, model.now - model.breakers[i].minutes, model.now))
      model.close(i)
      model.pause = study.closing_gap
    }

    for i, feeder in study.feeders {
      if model.breakers[i].is_on or is_scheduled(feeder, model.now) { continue }
      waits.push((i, model.obstacle(study, i)))
    }

    model.tick(study)
    windings.push(model.winding())
    oils.push(model.oil)
    life += aging(study.transformer.paper, model.winding())
    if not model.is_cool(study) { hot_times.push(model.now) }
    if model.broken_limit(study) is some(limit) { broken.push((model.now - 1, limit)) }
  }

  Run { model, order, windings, oils, hot_times, broken, life, waits }
}

// A longer study would show more of what a reconnection does.
fn Run.is_unfinished(self, study: Study) -> Bool {
  for i, breaker in @model.breakers {
    (peak, share) = breaker.surge(study.feeders[i].rebound)
    if breaker.is_on and (peak - 1.0) * share > 0.01 { return true }
  }

  @order.any(((_, _, on_at)) => study.minutes - on_at < study.look_ahead)
}

fn highest(values: [F64]) -> F64 { values.max_by(it => it) else panic("never empty") }

fn check_outcome(actual: Outcome, run: Run) {
  for time, winding in run.windings {
    expect actual.heating.heats[time].winding().is_near(winding, 1e-6)
  }

  expect actual.downtime.interruptions
      .filter(it => not it.by_timer)
      .filter_map(it => it.on_at.map(at => (Int(it.feeder), Int(it.off_at), Int(at))))
    == run.order
  expect actual.heating.winding_peak.value.is_near(highest(run.windings), 1e-6)
  expect actual.heating.oil_peak.value.is_near(highest(run.oils), 1e-6)
  expect actual.heating.life_used_minutes.is_near(run.life, run.life * 1e-6)
  expect actual.heating.overheated_at.map(it => Int(it)) == run.hot_times
  expect actual.loading.breaches.map(it => Int(it.minute)) == run.broken.map(it => it.0)
  for i, breaker in run.model.breakers {
    expect actual.downtime.extra_minutes(i) == breaker.extra
    expect actual.downtime.still_off().any(it => it.feeder == i) == not breaker.is_on
  }

  expect actual.is_sound()
    == (run.hot_times.is_empty()
      and run.broken.is_empty()
      and run.model.breakers.all(it => it.is_on))
}

// Checks the report that has this restoration as its timetable, and the other as its comparison.
fn check_against_model(study: Study, is_staged: Bool) {
  kinds = [is_staged, not is_staged]
  runs = kinds.map(staged => Run.of(study, staged))
  outcomes = kinds.map(staged => {
    Outcome.of(if staged { restoration.staged(study) } else { restoration.all_at_once(study) })
  })

  for column, outcome in outcomes { check_outcome(outcome, runs[column]) }

  printed = report.render(study, outcomes[0], outcomes[1])
  sections = printed.split_text("\n\n").map(it => it.lines())
  check_printed_timetable(sections[0], runs[0].model)
  check_printed_totals(sections[1], study, runs[0])
  for column, run in runs { check_printed_column(sections[2], column, run) }
  check_printed_verdict(sections[3], study, runs)
}

fn clock(minute: Int) -> Text {
  "1970-01-01 {(minute / 60).zero_pad(2)}:{(minute % 60).zero_pad(2)}"
}

fn is_rounded_down(printed: Str, celsius: F64) -> Bool {
  printed.to_float() is some(shown) and -1e-6 <= celsius - shown <= 0.1 + 1e-6
}

fn whole(kva: F64) -> Text { "{(kva + 1e-9).floor()}" }

fn check_printed_timetable(lines: [Str], model: Model) {
  rows = lines[2..]  // after the title, and the headings or the words for an empty timetable
  expect rows.size == model.switchings.size
  for i, it in model.switchings {
    cells = rows[i].words().list()
    expect cells[..4].join(" ") == "{clock(it.at)} {it.action} F{it.feeder}"
    expect cells[4] == whole(model.loads[it.at])
    expect is_rounded_down(cells[5], it.oil) and is_rounded_down(cells[6], it.winding)
    expect cells[7..].join(" ") == it.minutes.map(minutes => "{minutes}").join(" ")
  }
}

fn check_printed_totals(lines: [Str], study: Study, run: Run) {
  expect lines[2..].map(line => line.words().list().join(" "))
    == List.filled_by(study.feeders.size, i => {
      essential = if study.feeders[i].is_essential { "yes" } else { "no" }
      causes = ["load", "heat", "nothing"].map(obstacle => {
        "{run.waits.count(it => it.0 == i and it.1 == obstacle)}"
      })

      "F{i} {essential} {run.model.breakers[i].extra} {causes.join(" ")}"
    })
}

fn check_printed_column(lines: [Str], column: Size, run: Run) {
  cells = lines[2..].map(line => {
    row = line.split_text("  ").map(cell => cell.trim()).filter(cell => not cell.is_empty())
    "{row[1 + column]}"
  })

  check_printed_peak(cells[0], cells[1], run.windings)
  check_printed_peak(cells[2], cells[3], run.oils)
  expect cells[4] == "{run.hot_times.count(time => time > 0)}"
  hours = run.life / 60.0
  expect cells[5].to_float() is some(shown) and shown.is_near(hours, 0.005 + hours * 1e-6)
  peak_kva = highest(run.model.loads)
  expect cells[6] == whole(peak_kva)
  expect run.model.loads.find_where(kva => kva > peak_kva - 1e-9).map(at => clock(at)) == cells[7]
  expect cells[8] == "{run.broken.size}"
}

// Rounding decides which minute of a level stretch is the highest, so any of them will do.
fn check_printed_peak(celsius: Str, reached_at: Str, temperatures: [F64]) {
  peak = highest(temperatures)
  expect is_rounded_down(celsius, peak)
  expect any time, it in temperatures { it.is_near(peak, 1e-6) and clock(time) == reached_at }
}

fn check_printed_verdict(lines: [Str], study: Study, runs: [Run]) {
  model = runs[0].model
  limit =
    "winding {study.limit.winding} °C" + (study.limit.oil.map(oil => ", oil {oil} °C") else "")
  var expected = List<Text>()
  if runs[0].hot_times.first() is some(time) {
    expected.push("WARNING: this timetable first reaches the limit ({limit}) at {clock(time)}.")
    expected.push(
      model.line_on_timer(it => it.at < time)
        else "That's outside every look-ahead, and comes from feeders that are already on."
    )
  } else {
    expected.push("This timetable stays under the limit ({limit}).")
  }

  if runs[0].broken.first() is some((minute, broken)) {
    named = "{broken.kva} kVA, {broken.minutes} min"
    expected.push(
      "WARNING: this timetable first breaks an overload limit ({named}) at {clock(minute)}."
    )
    if model.line_on_timer(it => it.at <= minute) is some(line) { expected.push(line) }
  } else if study.overloads.size > 0 {
    expected.push("This timetable keeps to its overload limits.")
  }

  for i, breaker in model.breakers {
    if breaker.is_on { continue }
    expected.push("WARNING: F{i} is still off when the study ends, at {clock(study.minutes)}.")
  }

  closings = model.switchings.filter(it => it.action == "on")
  cuts = model.switchings.filter(it => it.action == "off")
  if closings.any(closing => cuts.any(cut => 0 <= cut.at - closing.at < study.look_ahead)) {
    expected.push("A look-ahead counted on a later cut. If a cut is late or canceled, plan again.")
  }

  if runs.any(run => run.is_unfinished(study)) {
    expected.push("The study ends too soon, so the peaks and aging may miss some surge.")
  }

  expected.append(model.notes_on_rebounds(study))
  expect lines.join("\n") == expected.join("\n")
}

// A warning's second line, if the last closing in the rows before it is a timer's.
fn Model.line_on_timer(self, is_before: fn(Switching) -> Bool) -> Text? {
  row = try @switchings.last_where(it => it.action != "off" and is_before(it))
  if row.action == "timer" { "That follows a timer's closing at {clock(row.at)}." } else { none }
}

fn Model.notes_on_rebounds(self, study: Study) -> List<Text> {
  var uses = Map<Text, (F64, F64)>()  // each rebound's last point, and its longest outage
  for i, feeder in study.feeders {
    growth = feeder.rebound.growth
    edit use =
      uses.get_or_insert(feeder.rebound_name, (growth[growth.size - 1].outage_minutes, 0.0))
    use.1 = max(use.1, (@breakers[i].coldest + 1e-9).floor())
  }

  var notes = List<Text>()
  for name, (last, longest) in uses {
    if longest <= last { continue }
    notes.push(
      "The surge may be too low: rebound \"{name}\" ends at {last} minutes, "
        + "but is used for {longest}."
    )
  }

  notes
}

test "the timetable matches the model's" (drawn: Drawn) {
  check_against_model(drawn.study(allows_timers: false), is_staged: true)
}

test "the timetable matches the model's when feeders have timers" (drawn: Drawn) {
  check_against_model(drawn.study(), is_staged: true)
}

test "reconnecting all at once matches the model" (drawn: Drawn) {
  check_against_model(drawn.study(allows_timers: false), is_staged: false)
}

// The feeders of the tight studies below. All four are due at minute 60, and one is cut again
// at 90.
const first_hour: [DrawnOutage?; 2] = [DrawnOutage { start: 0, length: 10 }, none]
const large = DrawnFeeder { is_essential: false, load: 7, outages: first_hour }
const clinic = DrawnFeeder { is_essential: true, load: 5, outages: first_hour }
const small = DrawnFeeder { is_essential: false, load: 1, outages: first_hour }

const cut_twice = DrawnFeeder {
  is_essential: false,
  load: 6,
  outages: [DrawnOutage { start: 1, length: 8 }, DrawnOutage { start: 9, length: 2 }],
}

// Generated studies are seldom decided by a look-ahead's last minute, or by a cut that's inside it.
test "the timetable matches the model's when the limit is tight" {
  rebound = each<DrawnRebound?>(none, DrawnRebound {
    first: DrawnGrowth { gap: 2, peak: 0, hold: 1 },
    later: [DrawnGrowth { gap: 8, peak: 1, hold: 3 }, none],
    decay: 1,
  })

  drawn = Drawn {
    feeders: [large, DrawnFeeder { ..cut_twice, rebound }, clinic, none],
    look_ahead: each(0, 1, 3, 12),
    limit: each(0..13),
    oil_limit: none,
    transformer: each(none, DrawnTransformer { notches: [0; 11], paper: :upgraded }),
  }

  check_against_model(drawn.study(), is_staged: true)
}

// Generated studies seldom have load, heat and the gap all holding feeders back.
test "the timetable matches the model's when every limit is tight" {
  drawn = Drawn {
    feeders: [large, cut_twice, clinic, small],
    look_ahead: each(1, 6),
    limit: each(7, 12),
    oil_limit: none,
    overloads: [
      DrawnOverload { level: each(3, 6), minutes: each(1, 4, 9) },
      DrawnOverload { level: 9, minutes: 0 },
    ],
    closing_gap: each(0, 1, 4),
  }

  check_against_model(drawn.study(), is_staged: true)
}

// Generated studies seldom have a feeder held back by a timer that's still to close.
test "the timetable matches the model's when timers close inside tight look-aheads" {
  ten_minutes_longer: [DrawnOutage?; 2] = [DrawnOutage { start: 0, length: 12 }, none]
  drawn = Drawn {
    feeders: [
      DrawnFeeder { ..large, outages: ten_minutes_longer, has_timer: each(false, true) },
      DrawnFeeder { ..cut_twice, has_timer: each(false, true) },
      DrawnFeeder { ..clinic, has_timer: each(false, true) },
      small,
    ],
    look_ahead: each(2, 6),
    limit: each(7, 12),
    oil_limit: none,
    overloads: [each<DrawnOverload?>(none, DrawnOverload { level: 6, minutes: 4 }), none],
    closing_gap: 4,
  }

  check_against_model(drawn.study(), is_staged: true)
}

// Generated studies seldom have closings in the very minutes around a warning. Here F0's load
// brings both warnings at 70, and the others draw nothing. F3 is reconnected if it's due before 69.
test "the warnings match the model's when closings come around their time" {
  timer_at = each(68..=71)
  due_at = each(60, 68, 69, 70)
  study = Study {
    ..samples.study_of([
      samples.too_heavy(samples.feeder("F0", 100.0, []), from: 69),
      samples.timed(samples.feeder("F1", 0.0, [(0, timer_at)])),
      samples.timed(samples.feeder("F2", 0.0, [(0, 62)])),
      samples.feeder("F3", 0.0, [(0, due_at)]),
    ]),
    minutes: 72,
    look_ahead: 1,
    overloads: [Overload { kva: 5000.0, minutes: 1 }],
    air: List.filled_by(73, minute => air_at(minute)),
  }

  staged = Outcome.of(restoration.staged(study))
  expect staged.heating.overheated_at[0] == 70 and staged.loading.breaches[0].minute == 70
  check_against_model(study, is_staged: true)
}
