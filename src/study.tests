import ./samples

fn cut_three_times() -> Feeder { samples.feeder("A", 100.0, [(50, 60), (10, 20), (15, 30)]) }

test "an outage includes its start and not its end" {
  expect cut_three_times().is_scheduled_off(each(10, 20, 29, 50, 59))
  expect not cut_three_times().is_scheduled_off(each(9, 30, 49, 60))
}

test "the next cut is found among unsorted outages" {
  feeder = cut_three_times()
  expect [0, 10, 25, 30, 60].map(now => feeder.next_cut(now, 99)) == [10, 10, 25, 50, 99]
}

test "scheduled minutes aren't extra, and an overlap isn't taken off twice" {
  feeder = cut_three_times()
  expect [30, 31, 55, 67].map(on_at => feeder.extra_minutes(10, on_at)) == [0, 1, 20, 27]
}
