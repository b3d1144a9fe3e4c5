// What a restoration did to the transformer and to the customers.
part proofs/outcome

import ./delay { Delay }
import ./heating { Heating }
import ./loading { Loading }
import ./overload { breaks_any }
import ./short_rebound { ShortRebound, are_all_short_rebounds, short_rebounds }
import ./study { Study }
import ./substation { Substation, heat_at }
import ./timetable { Closing, extra_outage, is_on }

// A stretch of time in which a feeder was off. `on_at` is none if it's still off at the end.
pub data Interruption {
  feeder: Size,
  off_at: Size,
  on_at: Size?,
  extra_minutes: Size,
  by_timer: Bool,
}

pub data Outcome {
  heating: Heating,
  loading: Loading,
  interruptions: List<Interruption>,  // in the order of the closings, then any still off
  delays: List<Delay>,                // for each feeder
  looked_ahead_to_a_cut: Bool,        // so the timetable counts on that cut being on time
  ends_too_soon: Bool,                // to show all that its closings do
  short_rebounds: List<ShortRebound>,
}

pub fn Outcome.of(station: Substation) -> Outcome {
  // No timer is still to close.
  proved require every it in station.closings { it.on_at <= station.now }

  claim succeeds == (Heating.of(station) succeeds)
  claim if succeeds {
    Heating.of(station) returns heating and identical(result.heating, heating)
  }

  claim if succeeds { identical(result.loading, Loading.of(station)) }

  claim if succeeds {
    every it in result.interruptions { is_counted_exactly(station, it) }
  }

  claim if succeeds { are_all_short_rebounds(result.short_rebounds, station) }
  claim if succeeds { lists_the_timetable(station, result.interruptions) }
  claim if succeeds { covers_each_minute_off(station, result.interruptions) }

  claim if succeeds {
    every feeder in 0..station.study.feeders.size {
      result.extra_minutes(feeder)
        == extra_outage(station.study, station.closings, feeder, station.now)
    }
  } by {
    totals_are_exact(station, result.interruptions)
  }

  // A feeder's three causes add up to exactly its extra minutes.
  claim if succeeds {
    result.delays == station.delays
      and every feeder, delay in result.delays { delay.total() == result.extra_minutes(feeder) }
  } by {
    totals_are_exact(station, result.interruptions)
  }

  claim if succeeds and station.now == station.study.minutes {
    result.is_sound() == is_safe_and_restored(station)
  } by {
    nobody_is_left_off(station, result.interruptions)
  }

  study = station.study
  heating = Heating.of(station)
  interruptions = interruptions_of(station)
  Outcome {
    heating,
    loading: Loading.of(station),
    interruptions,
    delays: station.delays,
    looked_ahead_to_a_cut: looked_ahead_to_a_cut(study, interruptions),
    ends_too_soon: station.is_recovering(),
    short_rebounds: short_rebounds(station),
  }
}

// In the study, the temperature limit is never reached and no overload limit is broken. Every
// feeder is on in its last minute.
pub spec fn is_safe_and_restored(station: Substation) -> Bool {
  study = station.study
  every time in 0..=study.minutes { study.limit.allows(heat_at(study, station.kva, time)) }
    and every minute in 0..study.minutes { not breaks_any(study.overloads, station.kva, minute) }
    and every feeder in 0..study.feeders.size {
      is_on(study, station.closings, feeder, study.minutes - 1)
    }
}

// The extra minutes are those in which the feeder was off and no outage of its own was scheduled.
spec fn is_counted_exactly(station: Substation, it: Interruption) -> Bool {
  it.feeder < station.study.feeders.size
    and it.extra_minutes == range_list(it.off_at, it.on_at else station.now)
      .count(minute => not station.study.feeders[it.feeder].is_scheduled_off(minute))
}

// First come the closings, in their order, and then only feeders that are still off.
spec fn lists_the_timetable(station: Substation, all: [Interruption]) -> Bool {
  all.size >= station.closings.size and every i, it in all {
    if i < station.closings.size {
      made = station.closings[i]
      it.feeder == made.feeder
        and it.off_at == made.off_at
        and it.on_at == some(made.on_at)
        and it.by_timer == made.by_timer
    } else {
      it.on_at is none and it.off_at < station.now
    }
  }
}

spec fn Interruption.covers(self, feeder: Size, minute: Size) -> Bool {
  @feeder == feeder
    and @off_at <= minute
    and if @on_at is some(on_at) { minute < on_at } else { true }
}

// A minute for which a feeder is off is in exactly one interruption, and any other is in none.
spec fn covers_each_minute_off(station: Substation, all: [Interruption]) -> Bool {
  every feeder in 0..station.study.feeders.size {
    every minute in 0..station.now {
      all.count(it => it.covers(feeder, minute))
        == if is_on(station.study, station.closings, feeder, minute) { 0 } else { 1 }
    }
  }
}

fn interruptions_of(station: Substation) -> List<Interruption> {
  claim every it in result { is_counted_exactly(station, it) }
  claim lists_the_timetable(station, result)
  claim covers_each_minute_off(station, result)

  var all = station.closings.map(closing => ended_by(station.study, closing))
  for feeder in 0..station.study.feeders.size {
    invariant lists_the_timetable(station, all)
    invariant every other in 0..station.study.feeders.size {
      every minute in 0..station.now {
        all.count(it => it.covers(other, minute))
          == station.closings.count(it => it.feeder == other and it.off_at <= minute < it.on_at)
            + if other < feeder and station.off_at(other) <= minute { 1 } else { 0 }
      }
    }

    off_at = station.off_at(feeder)
    if off_at < station.now { all.push(unended(station, feeder, off_at)) }
  }

  all
}

fn ended_by(study: Study, closing: Closing) -> Interruption {
  Interruption {
    feeder: closing.feeder,
    off_at: closing.off_at,
    on_at: closing.on_at,
    extra_minutes: study.feeders[closing.feeder].extra_minutes(closing.off_at, closing.on_at),
    by_timer: closing.by_timer,
  }
}

fn unended(station: Substation, feeder: Size, off_at: Size) -> Interruption {
  extra_minutes = station.study.feeders[feeder].extra_minutes(off_at, station.now)
  Interruption { feeder, off_at, on_at: none, extra_minutes, by_timer: false }
}

// True if a feeder is cut within the look-ahead of some reconnection. A timer has no look-ahead.
fn looked_ahead_to_a_cut(study: Study, interruptions: [Interruption]) -> Bool {
  cuts = interruptions.map(it => it.off_at).sorted()
  interruptions.any(it => {
    not it.by_timer
      and it.on_at is some(on_at)
      and cuts.get(cuts.partition_point(cut => cut < on_at)) is some(next_cut)
      and next_cut < on_at + study.look_ahead
  })
}

pub fn Outcome.extra_minutes(self, feeder: Size) -> Int {
  @interruptions.filter(it => it.feeder == feeder).sum(it => it.extra_minutes)
}

pub fn Outcome.still_off(self) -> List<Interruption> {
  @interruptions.filter(it => it.on_at is none)
}

// A timer closes at `at`. Before `end`, no timer closes later, and the operator closes nothing then
// or later.
spec fn is_last_closing_by_timer(all: [Interruption], at: Size, end: Int) -> Bool {
  at < end and any it in all { it.by_timer and it.on_at == some(at) } and every it in all {
    if it.on_at is some(on_at) and on_at < end {
      if it.by_timer { on_at <= at } else { on_at < at }
    }
  }
}

// If the last closing before `end` is a timer's, returns its time. Within a minute, the timers
// close before the operator's reconnections.
fn Outcome.last_closing_if_timer(self, end: Int) -> Size? {
  claim if result is some(at) { is_last_closing_by_timer(@interruptions, at, end) }
  claim every at: Size {
    if is_last_closing_by_timer(@interruptions, at, end) { result == some(at) }
  }

  last = try @interruptions.filter_map(it => it.on_at).filter(on_at => on_at < end).max()
  if @interruptions.any(it => it.on_at == some(last) and not it.by_timer) { none } else { last }
}

// The timer that the heat at `time` follows. A closing at that very time hasn't added any heat yet.
pub fn Outcome.timer_before_heat(self, time: Size) -> Size? { @last_closing_if_timer(end: time) }

// The timer that the load in `minute` follows. A closing in that very minute is already part of its
// load, so the search ends a minute later than for heat.
pub fn Outcome.timer_before_load(self, minute: Size) -> Size? {
  @last_closing_if_timer(end: minute + 1)
}

// True if the transformer keeps to all of its limits, and every feeder is back by the end.
pub fn Outcome.is_sound(self) -> Bool {
  @heating.overheated_at.is_empty() and @loading.breaches.is_empty() and @still_off().is_empty()
}
