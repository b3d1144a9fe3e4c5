import ./heating { Overflow }
import ./loading { Breach }
import ./overload { Overload }
import ./restoration
import ./samples { feeder, study_of }
import ./thermal { Transformer }

test "ten hours at 100 °C use a little more than ten hours of life" {
  outcome = Outcome.of(restoration.staged(study_of([feeder("A", 1000.0, [])])))
  expect outcome.heating.heats.size == 601 and outcome.is_sound()
  expect outcome.heating.winding_peak.value.is_near(100.0, 1e-9)
  expect outcome.heating.oil_peak.value.is_near(65.0, 1e-9)
  expect outcome.heating.life_used_minutes.is_near(600.0 * 2.0.cbrt(), 1e-6)
}

test "upgraded paper uses about a third of that" {
  transformer = Transformer { ..samples.transformer, paper: :upgraded }
  study = Study { ..study_of([feeder("A", 1000.0, [])]), transformer }
  expect Outcome.of(restoration.staged(study)).heating.life_used_minutes.is_near(209.966, 0.001)
}

test "staging trades extra outage for a lower peak and less aging" {
  study = study_of([feeder("A", 330.0, [(0, 120)]), feeder("B", 330.0, [(0, 120)])])
  staged = Outcome.of(restoration.staged(study))
  at_once = Outcome.of(restoration.all_at_once(study))
  expect staged.heating.winding_peak.value < 120.0 < at_once.heating.winding_peak.value
  expect staged.heating.life_used_minutes < at_once.heating.life_used_minutes
  expect staged.is_sound() and not at_once.is_sound()
  expect (staged.downtime.extra_minutes(0), staged.downtime.extra_minutes(1)) == (0, 18)
  expect (at_once.downtime.extra_minutes(0), at_once.downtime.extra_minutes(1)) == (0, 0)
}

test "a feeder that's left off has extra outage until the end" {
  outcome = Outcome.of(restoration.staged(study_of([feeder("A", 1000.0, [(0, 120)])])))
  expect outcome.downtime.still_off()
    == [Interruption { feeder: 0, off_at: 0, on_at: none, extra_minutes: 480, by_timer: false }]
  expect outcome.heating.overheated_at.is_empty() and not outcome.is_sound()
}

test "overheating that no reconnection caused is found too" {
  outcome = Outcome.of(restoration.staged(study_of([feeder("A", 1300.0, [])])))
  expect outcome.heating.overheated_at.size == 601 and not outcome.is_sound()
}

test "a load that overflows the arithmetic is a failure" {
  study = study_of([feeder("A", each(1e6, 1e300), [])])
  expect Outcome.of(restoration.all_at_once(study)) fails Overflow {}
}

test "only the study's own minutes break an overload limit" {
  minutes = each(0, 599, 600)
  study = Study {
    ..study_of([feeder("A", 500.0, [])]),
    overloads: [Overload { kva: 500.0, minutes }],
  }

  outcome = Outcome.of(restoration.staged(study))
  expect outcome.loading.breaches.size == 600 - minutes and outcome.is_sound() == (minutes == 600)
}

test "a run that outlasts a reconnection's look-ahead is found" {
  overloads: List<Overload> = [Overload { kva: 100.0, minutes: 120 }]
  study = Study { ..study_of([feeder("A", 100.0, [(0, 60)])]), overloads }
  outcome = Outcome.of(restoration.staged(study))
  expect outcome.downtime.extra_minutes(0) == 0
    and outcome.loading.breaches[0] == Breach { minute: 180, limit: 0 }
}
