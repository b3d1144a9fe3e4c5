import ./delay { Delay }
import ./overload { Overload }
import ./samples { essential, feeder, study_of, timed, too_heavy }
import ./thermal { Limit }

// Lists the closings in order of time, each as its feeder's name and its minute.
fn order(station: Substation) -> Text {
  station.closings
    .sorted_by(it => it.on_at)
    .map(it => "{station.study.feeders[it.feeder].name}@{it.on_at}")
    .join(" ")
}

test "all at once, each feeder comes back as its outage ends" {
  study = study_of([feeder("A", 900.0, [(0, 120), (300, 360)]), feeder("B", 900.0, [(60, 120)])])
  expect order(all_at_once(study)) == "A@120 B@120 A@360"
}

test "outages that touch or overlap are one outage" {
  study = study_of([feeder("A", 100.0, [(120, 150), (0, 60), (60, 130)])])
  expect order(all_at_once(study)) == "A@150"
}

test "essential feeders go first, then those off longest, then those listed first" {
  study = study_of([
    feeder("A", 10.0, [(30, 60)]),
    feeder("B", 10.0, [(30, 60)]),
    feeder("C", 10.0, [(0, 60)]),
    essential(feeder("D", 10.0, [(50, 60)])),
    essential(feeder("E", 10.0, [(40, 60)])),
  ])
  expect order(staged(study)) == "E@60 D@60 C@60 A@60 B@60"
}

// The minutes here and in the test of the oil's limit agree with a separate integration in steps
// of 0.3 seconds.
test "a feeder waits for the surge before it to ease" {
  study = study_of([feeder("A", 330.0, [(0, 120)]), essential(feeder("B", 330.0, [(0, 120)]))])
  expect order(staged(study)) == "B@120 A@138"
}

test "a feeder that never fits stays off, and doesn't hold up one that does" {
  study = study_of([essential(feeder("A", 1000.0, [(0, 120)])), feeder("B", 100.0, [(0, 120)])])
  expect order(staged(study)) == "B@120"
}

test "a feeder that's still waiting at its next outage has been off since the first" {
  held = too_heavy(feeder("A", 10.0, [(0, 120), (130, 200)]), from: 100, until: 150)
  study = study_of([feeder("B", 10.0, [(100, 200)]), held])
  station = staged(study)
  expect order(station) == "A@200 B@200" and station.closings[0].off_at == 0
}

test "the look-ahead counts on the next scheduled cut" {
  study = study_of([feeder("A", 400.0, [(0, 120)]), feeder("C", 900.0, [(0, 120), (130, 200)])])
  expect order(staged(study)) == "A@120 C@127"
}

test "the oil's limit holds a feeder back too" {
  study = study_of([feeder("A", 300.0, [(0, 120)]), feeder("B", 300.0, [(0, 120)])])
  expect order(staged(study)) == "A@120 B@120"
  expect order(staged(Study { ..study, limit: Limit { winding: 120.0, oil: 50.0 } }))
    == "A@120 B@142"
}

test "nothing is reconnected while the feeders that stayed on overheat the transformer" {
  study = study_of([feeder("A", 1300.0, []), essential(feeder("B", 1.0, [(0, 60)]))])
  expect order(staged(study)) == ""
}

test "reconnections keep their gap, and those that fit then are ranked afresh" {
  feeders = [
    feeder("A", 10.0, [(30, 60)]),
    feeder("B", 10.0, [(0, 60)]),
    essential(feeder("C", 10.0, [(0, 61)])),
  ]
  (reconnection_gap, expected) = each(
    (0, "B@60 A@60 C@61"),
    (1, "B@60 C@61 A@62"),
    (5, "B@60 C@65 A@70"),
    (Int.max_value(), "B@60"),
  )
  study = Study { ..study_of(feeders), reconnection_gap }
  expect order(staged(study)) == expected
  expect order(all_at_once(study)) == "A@60 B@60 C@61"
}

test "neither a cut nor the study's start begins a gap, and a cut doesn't wait for one" {
  feeders = [
    feeder("A", 10.0, [(0, 2)]),
    feeder("B", 10.0, [(1, 300)]),
    feeder("C", 10.0, [(3, 9)]),
  ]
  study = Study { ..study_of(feeders), reconnection_gap: 30 }
  station = staged(study)
  expect order(station) == "A@2 C@32 B@300" and station.closings[1].off_at == 3
}

fn limited_to(kva: F64, minutes: Size, study: Study) -> Study {
  Study { ..study, overloads: [Overload { kva, minutes }] }
}

// After an hour off, a feeder takes twice its load for 11 minutes, and less in the next.
test "a feeder waits until the load would be under a limit of no minutes" {
  study = study_of([feeder("A", 100.0, [(0, 60)]), feeder("B", 100.0, [(5, 65)])])
  expect order(staged(limited_to(400.1, 0, study))) == "A@60 B@65"
  expect order(staged(limited_to(400.0, 0, study))) == "A@60 B@71"
  expect order(all_at_once(limited_to(400.0, 0, study))) == "A@60 B@65"
}

test "a run that began before the look-ahead counts whole" {
  study = study_of([feeder("A", 100.0, [(0, 60)]), feeder("B", 1.0, [(0, 70)])])
  expect order(staged(limited_to(200.0, 11, study))) == "A@60 B@70"

  // B would stretch A's run by a minute.
  heavier = study_of([feeder("A", 100.0, [(0, 60)]), feeder("B", 3.0, [(0, 70)])])
  expect order(staged(limited_to(200.0, 11, heavier))) == "A@60 B@72"
}

test "a look-ahead's loads end one minute before its last temperature" {
  spike_at = each(179, 180)
  var other = feeder("B", 0.0, [])
  other.daily_kva[spike_at] = 500.0
  study = limited_to(505.0, 0, study_of([feeder("A", 10.0, [(0, 60)]), other]))
  expect order(staged(study)) == if spike_at == 179 { "A@180" } else { "A@60" }
}

test "a wait is for load even if heat or the gap would have stopped the feeder first" {
  // With A on, the winding would reach its limit within minutes, and the run would last an hour.
  study = study_of([feeder("A", 3000.0, [(0, 500)]), feeder("B", 1.0, [(0, 500)])])
  for reconnection_gap in [0, 30] {
    spaced = Study { ..study, reconnection_gap }
    expect staged(limited_to(3000.0, 60, spaced)).delays == [Delay { load: 100 }, Delay {}]
    expect staged(spaced).delays == [Delay { heat: 100 }, Delay {}]
  }
}

test "a wait is judged after its minute's reconnections, and a second outage has no cause" {
  feeders = [feeder("A", 100.0, [(0, 60)]), feeder("B", 100.0, [(0, 60), (62, 65)])]
  study = Study { ..study_of(feeders), reconnection_gap: 20 }
  expect staged(study).delays == [Delay {}, Delay { switching: 17 }]

  // B would fit at minute 60 if A weren't closed first.
  expect staged(limited_to(400.0, 0, study)).delays[1] == Delay { load: 8, switching: 9 }
}

test "a feeder that's due sooner can take an essential one's room, but not if they're due together" {
  (due, expected) = each((59, "A@59"), (60, "B@60 A@81"))
  feeders = [feeder("A", 100.0, [(0, due)]), essential(feeder("B", 400.0, [(0, 60)]))]
  expect order(staged(limited_to(850.0, 0, study_of(feeders)))) == expected
}

test "a timer closes as its outage ends, whatever the heat, the load and the gap" {
  heavy = timed(feeder("A", 3000.0, [(120, 150), (0, 60), (60, 130), (155, 160)]))
  study = Study { ..limited_to(100.0, 0, study_of([heavy])), reconnection_gap: 30 }
  station = staged(study)
  expect order(station) == "A@150 A@160" and station.delays == [Delay {}]
  expect station.kva == all_at_once(study).kva
}

test "a timer neither waits for the gap nor starts one, and doesn't end one" {
  feeders = [
    feeder("A", 10.0, [(0, 60)]),
    feeder("B", 10.0, [(0, 60)]),
    timed(feeder("S", 10.0, [(0, 59)])),
    essential(timed(feeder("T", 10.0, [(0, 63)]))),
  ]
  expect order(staged(Study { ..study_of(feeders), reconnection_gap: 5 })) == "S@59 A@60 T@63 B@65"
}

// A would fit at minute 120 if T stayed off. Its minute agrees with a separate integration.
test "a look-ahead sees the heat of a timer that's still to close" {
  study =
    study_of([essential(feeder("A", 330.0, [(0, 120)])), timed(feeder("T", 330.0, [(0, 125)]))])
  station = staged(study)
  expect order(station) == "T@125 A@146" and station.delays == [Delay { heat: 26 }, Delay {}]
  expect station.history().all(heat => heat.winding() < 120.0)
}

// A is due at minute 60, so the last minute of that look-ahead is 179. T's surge is about 250 kVA.
test "a look-ahead sees the load of a timer that closes in its last minute, and no later" {
  (due, expected) = each((179, "T@179 A@212"), (180, "A@60 T@180"))
  feeders = [feeder("A", 10.0, [(0, 60)]), timed(feeder("T", 100.0, [(0, due)]))]
  expect order(staged(limited_to(255.0, 0, study_of(feeders)))) == expected
}

test "all at once takes no notice of timers" {
  feeders = [feeder("A", 0.1, [(0, 60)]), feeder("B", 0.2, [(0, 60)]), feeder("C", 0.3, [(0, 60)])]
  plain = study_of(feeders)
  with_timer = study_of([feeders[0], feeders[1], timed(feeders[2])])
  expect all_at_once(with_timer).kva == all_at_once(plain).kva
  expect all_at_once(with_timer).closings == all_at_once(plain).closings
}
