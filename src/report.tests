import ./overload { Overload }
import ./rebound { Growth, Rebound }
import ./restoration
import ./samples { essential, feeder, study_of, timed, too_heavy }
import ./study { Feeder }
import ./thermal { Limit, Transformer }

fn report_of(study: Study) -> Text {
  render(study, Outcome.of(restoration.staged(study)), Outcome.of(restoration.all_at_once(study)))
}

test "a whole report" {
  clinic = essential(feeder("Clinic", 330.0, [(30, 120)]))
  expect report_of(study_of([feeder("Flats", 350.0, [(0, 120)]), clinic])) == """
    Switching timetable
    Time              Switch  Feeder  Load kVA  Oil °C  Winding °C  Minutes off  Extra minutes
    1970-01-01 00:00  off     Flats        330    46.7        67.9
    1970-01-01 00:30  off     Clinic         0    42.1        44.8
    1970-01-01 02:00  on      Clinic       701    32.0        27.0           90              0
    1970-01-01 02:12  on      Flats       1506    34.4        52.2          132             12

    Extra outage
    Feeder  Essential  Extra minutes  For load  For heat  For switching
    Flats   no                    12         0        12              0
    Clinic  yes                    0         0         0              0

    Heat and aging
                                      This timetable       All at once
    Peak winding °C                            119.6             123.3
      reached at                    1970-01-01 02:37  1970-01-01 02:26
    Peak oil °C                                 54.2              54.8
      reached at                    1970-01-01 03:03  1970-01-01 02:52
    Minutes at or over the limit                   0                12
    Insulation life used, hours                 4.49              6.11
    Peak load kVA                               1506              1488
      reached at                    1970-01-01 02:12  1970-01-01 02:00
    Minutes past an overload limit                 0                 0

    This timetable stays under the limit (winding 120 °C).

    """
}

test "a study with no outage has no timetable" {
  expect report_of(study_of([feeder("A", 500.0, [])]))
    .contains("timetable\nNo outage is scheduled.\n\n")
}

test "in one minute, a cut is listed before the reconnection that counts on it" {
  report = report_of(study_of([feeder("A", 10.0, [(0, 60)]), feeder("B", 10.0, [(60, 300)])]))
  expect report.lines()[2..6].map(line => line.words().list()[1..4].join(" "))
    == ["00:00 off A", "01:00 off B", "01:00 on A", "05:00 on B"]
  expect report.ends_with(
    "If a cut is late or canceled, plan again.\n"
      + "The surge may be too low: rebound \"homes\" ends at 180 minutes, but is used for 240.\n"
  )
}

test "a feeder that's left off gets a warning, with its name made safe to print" {
  report = report_of(study_of([feeder("A\nB", 1000.0, [(0, 120)])]))
  expect report.ends_with("WARNING: A�B is still off when the study ends, at 1970-01-01 10:00.\n")
  expect not report.contains("A\nB")
}

test "overheating gets a warning" {
  report = report_of(study_of([feeder("A", 1300.0, [])]))
  expect report.contains(
    "WARNING: this timetable first reaches the limit (winding 120 °C) at 1970-01-01 00:00."
  )
  expect not report.contains("stays under")
  expect report.lines().any(line => line.words().list().join(" ").ends_with("the limit 600 600"))
}

test "a study that ends too soon after a reconnection says so" {
  end = each(480, 481)
  report = report_of(study_of([feeder("A", 100.0, [(400, end)])]))
  expect report.contains("The study ends too soon") == (end == 481)
}

// The same study, with its end moved to `minutes`.
fn ending_at(study: Study, minutes: Size) -> Study {
  Study { ..study, minutes, air: List.filled(minutes + study.look_ahead, 20.0) }
}

// Returns the minutes at or over the limit, for the timetable and for reconnecting all at once.
fn hot_minutes(report: Str) -> Text {
  row = report.lines().first_where(line => line.starts_with("Minutes at")) else panic("no such row")
  row.words().list().last_items(2).join(" ")
}

test "a study that ends before reconnecting all at once overheats says so" {
  study = study_of([feeder("A", 700.0, [(0, 120)])])
  expect hot_minutes(report_of(study)) == "0 25"

  short = report_of(ending_at(study, 125))
  expect hot_minutes(short) == "0 0" and short.contains("may miss some surge")
}

test "a study that ends after a short look-ahead, but before its surge overheats, says so" {
  study = Study { ..study_of([feeder("A", 700.0, [(0, 120)])]), minutes: 715, look_ahead: 5 }
  expect hot_minutes(report_of(study)) == "25 25"

  short = report_of(ending_at(study, 126))
  expect hot_minutes(short) == "0 0" and short.contains("may miss some surge")
}

// A is reconnected at minute 60, so the last minute of its look-ahead is 179.
test "a cut is noted if it starts in a look-ahead, and not before or after" {
  cut_at = each(59, 60, 61, 179, 180, 299)
  report = report_of(study_of([feeder("A", 10.0, [(0, 60)]), feeder("B", 10.0, [(cut_at, 400)])]))
  expect report.contains("A look-ahead counted on a later cut") == (60 <= cut_at <= 179)
}

test "a feeder's own next cut is noted, even if it never comes back from it" {
  heavy = too_heavy(feeder("A", 10.0, [(0, 60), (100, 200)]), from: 200)
  expect report_of(study_of([heavy])).ends_with(
    "A is still off when the study ends, at 1970-01-01 10:00.\n"
      + "A look-ahead counted on a later cut. If a cut is late or canceled, plan again.\n"
  )
}

test "no look-ahead counts on the cut of a feeder that's already off" {
  held = too_heavy(feeder("B", 10.0, [(0, 50), (100, 200)]), from: 50)
  report = report_of(study_of([feeder("A", 10.0, [(0, 60)]), held]))
  expect report.contains("B is still off") and not report.contains("A look-ahead counted")
}

test "a temperature is rounded down" {
  expect [119.99, 120.0, 0.0, -0.01].map(celsius => degrees(celsius))
    == ["119.9", "120.0", "0.0", "-0.1"]
}

test "a temperature is shown as a figure just if it's short of it by less than a billionth" {
  expect [120.0, 72.7, 0.0, -5.3].map(figure => degrees(figure - 0.9e-9))
    == ["120.0", "72.7", "0.0", "-5.3"]
  expect [120.0, 72.7, 0.0, -5.3].map(figure => degrees(figure - 1.1e-9))
    == ["119.9", "72.6", "-0.1", "-5.4"]
}

test "a load is rounded down, unless it's whole on paper" {
  expect [919.99, 400.0 * 2.3, 920.0, 0.0, 0.9, 1e15].map(kva => whole_kva(kva))
    == ["919", "920", "920", "0", "0", "1000000000000000"]
}

test "the verdict on overloads follows both lines of a warning of heat" {
  overloads: List<Overload> = [
    Overload { kva: 1400.0, minutes: 0 },
    Overload { kva: 1299.5, minutes: 7 },
    Overload { kva: 1300.0, minutes: 7 },
  ]
  expect report_of(Study { ..study_of([feeder("A", 1300.0, [])]), overloads }).ends_with(
    "are already on.\n"
      + "WARNING: this timetable first breaks an overload limit (1299.5 kVA, 7 min)"
      + " at 1970-01-01 00:07.\n"
  )
}

test "in one minute, cuts are listed first, then timers by feeder, and then reconnections" {
  report = report_of(study_of([
    feeder("A", 10.0, [(0, 60)]),
    timed(feeder("B", 10.0, [(30, 60)])),
    timed(essential(feeder("C", 10.0, [(0, 60)]))),
    feeder("D", 10.0, [(60, 300)]),
  ]))
  expect report.lines()[5..9].map(line => line.words().list()[1..4].join(" "))
    == ["01:00 off D", "01:00 timer B", "01:00 timer C", "01:00 on A"]
}

test "a timer has no look-ahead to count on a cut, but a reconnection's can count on a timer's" {
  first = feeder("A", 10.0, [(0, 60)])
  later = feeder("B", 10.0, [(100, 400)])
  expect not report_of(study_of([timed(first), later])).contains("A look-ahead counted")
  expect report_of(study_of([first, timed(later)])).contains("A look-ahead counted")
}

test "a timer doesn't change when a study ends too soon" {
  end = each(480, 481)
  report = report_of(study_of([timed(feeder("A", 100.0, [(400, end)]))]))
  expect report.contains("The study ends too soon") == (end == 481)
}

// The notes on rebounds, without their first words.
fn short_rebound_notes(feeders: [Feeder]) -> List<Text> {
  report_of(study_of(feeders)).lines().filter_map(line => {
    "{try line.strip_prefix("The surge may be too low: rebound ")}"
  })
}

// Gives the feeder a rebound with one point.
fn ending_after(outage_minutes: F64, rebound_name: Str, ordinary: Feeder) -> Feeder {
  growth: List<Growth> = [Growth { outage_minutes, peak_factor: 2.0, hold_minutes: 45.0 }]
  Feeder { ..ordinary, rebound_name, rebound: Rebound { growth, decay_minutes: 10.0 } }
}

test "a rebound's last point is compared with whole minutes, and needn't be whole itself" {
  // About 0.6 minutes are carried over into the second outage.
  cut_twice = feeder("A", 10.0, [(0, 10), (43, 133)])
  expect short_rebound_notes([ending_after(each(90.0, 90.25), "r", cut_twice)]) == []
  expect short_rebound_notes([ending_after(89.5, "r", cut_twice)])
    == [`"r" ends at 89.5 minutes, but is used for 90.`]
}

// The first surge holds for 45 * 52 / 90 = 26 minutes, which the arithmetic makes a hair less.
test "an outage that's carried over whole on paper counts whole" {
  expect short_rebound_notes([ending_after(90.0, "r", feeder("A", 10.0, [(0, 52), (78, 117)]))])
    == [`"r" ends at 90 minutes, but is used for 91.`]
}

test "a feeder that's never cut still gives its rebound's note its place" {
  expect short_rebound_notes([
    ending_after(5.0, "z", feeder("A", 10.0, [])),
    ending_after(5.0, "a\nb", feeder("B", 10.0, [(0, 20)])),
    ending_after(5.0, "z", feeder("C", 10.0, [(0, 40), (400, 410)])),
  ])
    == [
      `"z" ends at 5 minutes, but is used for 40.`,
      `"a�b" ends at 5 minutes, but is used for 20.`,
    ]
}

test "a feeder that's never closed has no surge to note, though all at once closes it" {
  expect short_rebound_notes([feeder("A", 3000.0, [(0, 200)])]) == []
}

type AirTenths = Int where -1000 <= it <= 1000
type RiseTenths = Int where 1 <= it <= 1000
type K21Hundredths = Int where 100 <= it <= 400

// At the rated load, each temperature is the air's plus the rises. Here they're added as whole
// tenths, which is exact. B draws nothing, so it's only held back if a limit is reached already.
test "a temperature is judged and shown as it is on paper" (
  air: AirTenths,
  oil_rise: RiseTenths,
  winding_rise: RiseTenths,
  k21: K21Hundredths,
) {
  oil = F64(air + oil_rise) / 10.0
  winding = F64(air + oil_rise + winding_rise) / 10.0
  transformer = Transformer {
    ..samples.transformer,
    oil_rise: F64(oil_rise) / 10.0,
    winding_rise: F64(winding_rise) / 10.0,
    k21: F64(k21) / 100.0,
  }

  steady = Study {
    ..study_of([feeder("A", 1000.0, []), feeder("B", 0.0, [(0, 1)])]),
    minutes: 3,
    look_ahead: 1,
    transformer,
    air: List.filled(4, F64(air) / 10.0),
  }

  for (limit, is_reached) in [
    (Limit { winding }, true),
    (Limit { winding: winding + 1.0, oil }, true),
    (Limit { winding: winding + 2e-9, oil: oil + 2e-9 }, false),
  ] {
    report = report_of(Study { ..steady, limit })
    expect report.contains("first reaches the limit") == is_reached
    expect report.contains("B is still off") == is_reached
    expect report.lines()[2].words().list()[5..].join(" ")
      == "{oil.to_fixed(1)} {winding.to_fixed(1)}"
  }
}
