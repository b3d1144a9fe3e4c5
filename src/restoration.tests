import ./samples { feeder, study_of }

// Lists each reconnection as its feeder's name and its minute.
fn order(station: Substation) -> Text {
  station.reconnections.map(it => "{station.study.feeders[it.feeder].name}@{it.on_at}").join(" ")
}

test "all at once, each feeder comes back as its outage ends" {
  study = study_of([feeder("A", 900.0, [(0, 120), (300, 360)]), feeder("B", 900.0, [(60, 120)])])
  expect order(all_at_once(study)) == "A@120 B@120 A@360"
}

test "outages that touch or overlap are one outage" {
  study = study_of([feeder("A", 100.0, [(120, 150), (0, 60), (60, 130)])])
  expect order(all_at_once(study)) == "A@150"
}
