fn outages_of(spans: [(Size, Size)]) -> List<Outage> {
  spans.map(((start, end)) => Outage { start, end })
}

test "outages are sorted, and joined if they touch, overlap or lie inside another" {
  listed = outages_of([(50, 60), (10, 20), (15, 30), (30, 40), (52, 55), (61, 62), (10, 20)])
  expect Schedule.of(listed).outages == outages_of([(10, 40), (50, 60), (61, 62)])
}

test "an outage is current until its end, and then the next one is found" {
  schedule = Schedule.of(outages_of([(10, 20), (30, 40)]))
  expect [0, 10, 19, 20, 39].map(minute => schedule.current_or_next(minute)?.start else 0)
    == [10, 10, 10, 30, 30]
  expect schedule.current_or_next(40) is none and Schedule.of([]).current_or_next(0) is none
}
