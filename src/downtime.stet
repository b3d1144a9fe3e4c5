// When a restoration had each feeder off, and how much of that wasn't scheduled.
part proofs/downtime

import ./delay { Delay }
import ./study { Study }
import ./substation { Substation }
import ./timetable { Closing, extra_outage, is_on }

// A stretch of time in which a feeder was off. `on_at` is none if it's still off at the end.
pub data Interruption {
  feeder: Size,
  off_at: Size,
  on_at: Size?,
  extra_minutes: Size,
  by_timer: Bool,
}

pub data Downtime {
  interruptions: List<Interruption>,  // in the closings' planning order, and then any still off
  delays: List<Delay>,                // for each feeder
}

pub fn Downtime.of(station: Substation) -> Downtime {
  // No timer is still to close.
  proved require every it in station.closings { it.on_at <= station.now }

  claim lists_the_timetable(station, result.interruptions)
  claim covers_each_minute_off(station, result.interruptions)
  claim every it in result.interruptions { is_counted_exactly(station, it) }

  // A feeder's total is exactly its minutes off that weren't scheduled.
  claim every feeder in 0..station.study.feeders.size {
    result.extra_minutes(feeder)
      == extra_outage(station.study, station.closings, feeder, station.now)
  } by {
    totals_are_exact(station, result.interruptions)
  }

  // A feeder's three causes add up to exactly its extra minutes.
  claim result.delays == station.delays
    and every feeder, delay in result.delays { delay.total() == result.extra_minutes(feeder) }

  // Nobody is listed as still off just when every feeder is on in the study's last minute.
  claim if station.now == station.study.minutes {
    result.still_off().is_empty() == every feeder in 0..station.study.feeders.size {
      is_on(station.study, station.closings, feeder, station.now - 1)
    }
  } by {
    nobody_is_left_off(station, result.interruptions)
  }

  Downtime { interruptions: interruptions(station), delays: station.delays }
}

pub fn Downtime.extra_minutes(self, feeder: Size) -> Int {
  @interruptions.filter(it => it.feeder == feeder).sum(it => it.extra_minutes)
}

pub fn Downtime.still_off(self) -> List<Interruption> {
  @interruptions.filter(it => it.on_at is none)
}

// The extra minutes are those in which the feeder was off and no outage of its own was scheduled.
spec fn is_counted_exactly(station: Substation, it: Interruption) -> Bool {
  it.feeder < station.study.feeders.size
    and it.extra_minutes == range_list(it.off_at, it.on_at else station.now)
      .count(minute => not station.study.feeders[it.feeder].is_scheduled_off(minute))
}

// First come the closings, in their order, and then only feeders that are still off.
spec fn lists_the_timetable(station: Substation, all: [Interruption]) -> Bool {
  all.size >= station.closings.size and every i, it in all {
    if i < station.closings.size {
      made = station.closings[i]
      it.feeder == made.feeder
        and it.off_at == made.off_at
        and it.on_at == some(made.on_at)
        and it.by_timer == made.by_timer
    } else {
      it.on_at is none and it.off_at < station.now
    }
  }
}

spec fn Interruption.covers(self, feeder: Size, minute: Size) -> Bool {
  @feeder == feeder
    and @off_at <= minute
    and if @on_at is some(on_at) { minute < on_at } else { true }
}

// A minute for which a feeder is off is in exactly one interruption, and any other is in none.
spec fn covers_each_minute_off(station: Substation, all: [Interruption]) -> Bool {
  every feeder in 0..station.study.feeders.size {
    every minute in 0..station.now {
      all.count(it => it.covers(feeder, minute))
        == if is_on(station.study, station.closings, feeder, minute) { 0 } else { 1 }
    }
  }
}

fn interruptions(station: Substation) -> List<Interruption> {
  claim every it in result { is_counted_exactly(station, it) }
  claim lists_the_timetable(station, result)
  claim covers_each_minute_off(station, result)

  var all = station.closings.map(closing => ended_by(station.study, closing))
  for feeder in 0..station.study.feeders.size {
    invariant lists_the_timetable(station, all)
    invariant every other in 0..station.study.feeders.size {
      every minute in 0..station.now {
        all.count(it => it.covers(other, minute))
          == station.closings.count(it => it.feeder == other and it.off_at <= minute < it.on_at)
            + if other < feeder and station.off_at(other) <= minute { 1 } else { 0 }
      }
    }

    off_at = station.off_at(feeder)
    if off_at < station.now { all.push(unended(station, feeder, off_at)) }
  }

  all
}

fn ended_by(study: Study, closing: Closing) -> Interruption {
  Interruption {
    feeder: closing.feeder,
    off_at: closing.off_at,
    on_at: closing.on_at,
    extra_minutes: study.feeders[closing.feeder].extra_minutes(closing.off_at, closing.on_at),
    by_timer: closing.by_timer,
  }
}

fn unended(station: Substation, feeder: Size, off_at: Size) -> Interruption {
  extra_minutes = station.study.feeders[feeder].extra_minutes(off_at, station.now)
  Interruption { feeder, off_at, on_at: none, extra_minutes, by_timer: false }
}
