// Why a feeder's extra minutes add up. Counting each interruption's minutes is the same as counting
// each minute's interruptions, and a minute that's off has exactly one.
part of downtime

// The extra minutes that this interruption has cost this feeder before `end`.
spec fn Interruption.extra_before(self, study: Study, feeder: Size, end: Size) -> Int {
  if feeder >= study.feeders.size { return 0 }
  range_list(0, end).count(minute => {
    @covers(feeder, minute) and not study.feeders[feeder].is_scheduled_off(minute)
  })
}

proof fn one_more_minute(study: Study, all: [Interruption], feeder: Size, end: Size) {
  require feeder < study.feeders.size, end > 0
  claim all.sum(it => it.extra_before(study, feeder, end))
    == all.sum(it => it.extra_before(study, feeder, end - 1))
      + if study.feeders[feeder].is_scheduled_off(end - 1) {
        0
      } else {
        all.count(it => it.covers(feeder, end - 1))
      }
}

proof fn adds_up_until(station: Substation, all: [Interruption], feeder: Size, end: Size) {
  require covers_each_minute_off(station, all),
    feeder < station.study.feeders.size,
    end <= station.now
  claim all.sum(it => it.extra_before(station.study, feeder, end))
    == extra_outage(station.study, station.closings, feeder, end)

  if end > 0 {
    adds_up_until(station, all, feeder, end - 1)
    one_more_minute(station.study, all, feeder, end)
  }
}

proof fn counts_its_own(study: Study, it: Interruption, feeder: Size, end: Size) {
  require feeder < study.feeders.size
  claim it.extra_before(study, feeder, end)
    == if it.feeder == feeder {
      range_list(it.off_at, min(it.on_at else end, end))
        .count(minute => not study.feeders[feeder].is_scheduled_off(minute))
    } else {
      0
    }

  if end > 0 { counts_its_own(study, it, feeder, end - 1) }
}

proof fn totals_are_exact(station: Substation, all: [Interruption]) {
  require every it in station.closings { it.on_at <= station.now },
    lists_the_timetable(station, all),
    covers_each_minute_off(station, all),
    every it in all { is_counted_exactly(station, it) }
  claim every feeder in 0..station.study.feeders.size {
    all.filter(it => it.feeder == feeder).sum(it => it.extra_minutes)
      == extra_outage(station.study, station.closings, feeder, station.now)
  } by {
    prove every it in all {
      it.extra_before(station.study, feeder, station.now)
        == if it.feeder == feeder { it.extra_minutes } else { 0 }
    } by {
      counts_its_own(station.study, it, feeder, station.now)
    }

    adds_up_until(station, all, feeder, station.now)
  }
}

proof fn nobody_is_left_off(station: Substation, all: [Interruption]) {
  require lists_the_timetable(station, all),
    covers_each_minute_off(station, all),
    every it in all { is_counted_exactly(station, it) }
  claim if station.now == station.study.minutes {
    all.filter(it => it.on_at is none).is_empty() == every feeder in 0..station.study.feeders.size {
      is_on(station.study, station.closings, feeder, station.now - 1)
    }
  }

  // An interruption that hasn't ended covers the last minute. This is slow to find unaided.
  prove every it in all {
    if it.on_at is none {
      it.covers(it.feeder, station.now - 1)
        and all.count(other => other.covers(it.feeder, station.now - 1)) > 0
        and not is_on(station.study, station.closings, it.feeder, station.now - 1)
    }
  }
}
