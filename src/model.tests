// Compares the program with a plain model. In model/, drawn.tests generates the studies,
// plain.tests is the model, and printed.tests reads the program's report back.
import ./model/drawn {
  Drawn, DrawnFeeder, DrawnGrowth, DrawnOutage, DrawnOverload, DrawnRebound, DrawnTransformer,
  air_at,
}
import ./model/plain { Run, highest }
import ./model/printed { check_printed }
import ./outcome { Outcome }
import ./overload { Overload }
import ./report
import ./restoration
import ./samples
import ./study { Study }

fn check_outcome(actual: Outcome, run: Run) {
  for time, winding in run.windings {
    expect actual.heating.heats[time].winding().is_near(winding, 1e-6)
  }

  expect actual.downtime.interruptions
      .filter(it => not it.by_timer)
      .filter_map(it => it.on_at.map(at => (Int(it.feeder), Int(it.off_at), Int(at))))
    == run.order
  expect actual.heating.winding_peak.value.is_near(highest(run.windings), 1e-6)
  expect actual.heating.oil_peak.value.is_near(highest(run.oils), 1e-6)
  expect actual.heating.life_used_minutes.is_near(run.life, run.life * 1e-6)
  expect actual.heating.overheated_at.map(it => Int(it)) == run.hot_times
  expect actual.loading.breaches.map(it => Int(it.minute)) == run.broken.map(it => it.0)
  for i, breaker in run.model.breakers {
    expect actual.downtime.extra_minutes(i) == breaker.extra
    expect actual.downtime.still_off().any(it => it.feeder == i) == not breaker.is_on
  }

  expect actual.is_sound()
    == (run.hot_times.is_empty()
      and run.broken.is_empty()
      and run.model.breakers.all(it => it.is_on))
}

// Checks the report that has this restoration as its timetable, and the other as its comparison.
fn check_against_model(study: Study, is_staged: Bool) {
  kinds = [is_staged, not is_staged]
  runs = kinds.map(staged => Run.of(study, staged))
  outcomes = kinds.map(staged => {
    Outcome.of(if staged { restoration.staged(study) } else { restoration.all_at_once(study) })
  })

  for column, outcome in outcomes { check_outcome(outcome, runs[column]) }

  check_printed(report.render(study, outcomes[0], outcomes[1]), study, runs)
}

test "the timetable matches the model's" (drawn: Drawn) {
  check_against_model(drawn.study(allows_timers: false), is_staged: true)
}

test "the timetable matches the model's when feeders have timers" (drawn: Drawn) {
  check_against_model(drawn.study(), is_staged: true)
}

test "reconnecting all at once matches the model" (drawn: Drawn) {
  check_against_model(drawn.study(allows_timers: false), is_staged: false)
}

// The feeders of the tight studies below. All four are due at minute 60, and one is cut again
// at 90.
const first_hour: [DrawnOutage?; 2] = [DrawnOutage { start: 0, length: 10 }, none]
const large = DrawnFeeder { is_essential: false, load: 7, outages: first_hour }
const clinic = DrawnFeeder { is_essential: true, load: 5, outages: first_hour }
const small = DrawnFeeder { is_essential: false, load: 1, outages: first_hour }

const cut_twice = DrawnFeeder {
  is_essential: false,
  load: 6,
  outages: [DrawnOutage { start: 1, length: 8 }, DrawnOutage { start: 9, length: 2 }],
}

// Generated studies are seldom decided by a look-ahead's last minute, or by a cut that's inside it.
test "the timetable matches the model's when the limit is tight" {
  rebound = each<DrawnRebound?>(none, DrawnRebound {
    first: DrawnGrowth { gap: 2, peak: 0, hold: 1 },
    later: [DrawnGrowth { gap: 8, peak: 1, hold: 3 }, none],
    decay: 1,
  })

  drawn = Drawn {
    feeders: [large, DrawnFeeder { ..cut_twice, rebound }, clinic, none],
    look_ahead: each(0, 1, 3, 12),
    limit: each(0..13),
    oil_limit: none,
    transformer: each(none, DrawnTransformer { notches: [0; 11], paper: :upgraded }),
  }

  check_against_model(drawn.study(), is_staged: true)
}

// Generated studies seldom have load, heat and the gap all holding feeders back.
test "the timetable matches the model's when every limit is tight" {
  drawn = Drawn {
    feeders: [large, cut_twice, clinic, small],
    look_ahead: each(1, 6),
    limit: each(7, 12),
    oil_limit: none,
    overloads: [
      DrawnOverload { level: each(3, 6), minutes: each(1, 4, 9) },
      DrawnOverload { level: 9, minutes: 0 },
    ],
    reconnection_gap: each(0, 1, 4),
  }

  check_against_model(drawn.study(), is_staged: true)
}

// Generated studies seldom have a feeder held back by a timer that's still to close.
test "the timetable matches the model's when timers close inside tight look-aheads" {
  ten_minutes_longer: [DrawnOutage?; 2] = [DrawnOutage { start: 0, length: 12 }, none]
  drawn = Drawn {
    feeders: [
      DrawnFeeder { ..large, outages: ten_minutes_longer, has_timer: each(false, true) },
      DrawnFeeder { ..cut_twice, has_timer: each(false, true) },
      DrawnFeeder { ..clinic, has_timer: each(false, true) },
      small,
    ],
    look_ahead: each(2, 6),
    limit: each(7, 12),
    oil_limit: none,
    overloads: [each<DrawnOverload?>(none, DrawnOverload { level: 6, minutes: 4 }), none],
    reconnection_gap: 4,
  }

  check_against_model(drawn.study(), is_staged: true)
}

// Generated studies seldom have closings in the very minutes around a warning. Here F0's load
// brings both warnings at 70, and the others draw nothing. F3 is reconnected if it's due before 69.
test "the warnings match the model's when closings come around their time" {
  timer_at = each(68..=71)
  due_at = each(60, 68, 69, 70)
  study = Study {
    ..samples.study_of([
      samples.too_heavy(samples.feeder("F0", 100.0, []), from: 69),
      samples.timed(samples.feeder("F1", 0.0, [(0, timer_at)])),
      samples.timed(samples.feeder("F2", 0.0, [(0, 62)])),
      samples.feeder("F3", 0.0, [(0, due_at)]),
    ]),
    minutes: 72,
    look_ahead: 1,
    overloads: [Overload { kva: 5000.0, minutes: 1 }],
    air: List.filled_by(73, minute => air_at(minute)),
  }

  staged = Outcome.of(restoration.staged(study))
  expect staged.heating.overheated_at[0] == 70 and staged.loading.breaches[0].minute == 70
  check_against_model(study, is_staged: true)
}
