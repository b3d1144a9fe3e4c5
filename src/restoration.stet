// The ways of bringing feeders back. Each returns the substation as it is at the study's end.
import ./delay { Cause, Delay }
import ./study { Study }
import ./substation { Substation, keeps_to_overloads, stays_under_limit }
import ./timetable { is_on, keeps_the_gap, keeps_to_its_timer }

// Reconnects each feeder in the minute that its outage ends, however hot the transformer gets.
// A timer would do no different, so none is set.
pub fn all_at_once(study: Study) -> Substation {
  claim identical(result.study, study) and result.now == study.minutes
  claim before Substation.pass_minute(at, _) {
    every feeder in 0..at.study.feeders.size { not at.is_waiting(feeder) }
  }

  claim keeps_to_the_schedule(result)
  claim every it in result.closings { not it.by_timer }

  no_waits = List<Cause?>.filled(study.feeders.size, none)
  var station = Substation.new(study)
  while station.now < study.minutes {
    invariant keeps_to_the_schedule(station)

    for feeder in 0..study.feeders.size {
      invariant keeps_to_the_schedule(station)
      invariant every earlier in 0..feeder { not station.is_waiting(earlier) }

      if station.is_waiting(feeder) { station.reconnect(feeder) }
    }

    station.pass_minute(no_waits)
  }

  station
}

// So far, each feeder has been off in just the minutes that it was scheduled to be.
spec fn keeps_to_the_schedule(station: Substation) -> Bool {
  every index, feeder in station.study.feeders {
    every minute in 0..station.now {
      is_on(station.study, station.closings, index, minute) != feeder.is_scheduled_off(minute)
    }
  }
}

// Reconnects feeders one at a time, each as soon as it fits and the gap since the last has passed.
// With no gap, several may fit in the same minute. Those on timers come back by themselves.
pub fn staged(study: Study) -> Substation {
  claim identical(result.study, study) and result.now == study.minutes

  // These are about the loads of the finished timetable, so no later closing spoils them.
  claim every it in result.closings {
    it.by_timer or stays_under_limit(study, result.kva, it.on_at)
  }

  claim every it in result.closings {
    it.by_timer or keeps_to_overloads(study, result.kva, it.on_at)
  }

  claim before Substation.reconnect(at, feeder) { is_first_in_line(at, feeder) }
  claim keeps_the_gap(result.closings, study.reconnection_gap)

  // A feeder on a timer is off for exactly its scheduled minutes, and only its timer closes it. No
  // other feeder is let off the rules above.
  claim every feeder in 0..study.feeders.size { keeps_to_its_timer(study, result.closings, feeder) }

  claim every it in result.closings { it.by_timer == study.feeders[it.feeder].has_timer }
  claim every index, feeder in study.feeders {
    if feeder.has_timer { result.delays[index] == Delay {} }
  }

  // Only the gap keeps anybody waiting for a minute in which their feeder fits.
  claim before Substation.pass_minute(at, _) { at.is_in_gap() or nobody_is_ready(at) }
  claim before Substation.pass_minute(at, causes) {
    every feeder, cause in causes { cause == cause_of_wait(at, feeder) }
  }

  var station = Substation.with_timers(study)
  while station.now < study.minutes {
    invariant obeys_the_timers(station)

    while not station.is_in_gap() and next_feeder(station) is some(feeder) {
      invariant obeys_the_timers(station)
      invariant every it in station.closings {
        it.by_timer or stays_under_limit(study, station.kva, it.on_at)
      }

      invariant every it in station.closings {
        it.by_timer or keeps_to_overloads(study, station.kva, it.on_at)
      }

      station.reconnect(feeder)
    }

    station.pass_minute(judge_waits(station))
  }

  station
}

spec fn obeys_the_timers(station: Substation) -> Bool {
  study = station.study
  every feeder in 0..study.feeders.size { keeps_to_its_timer(study, station.closings, feeder) }
    and every it in station.closings { it.by_timer == study.feeders[it.feeder].has_timer }
}

spec fn is_ready(station: Substation, feeder: Size) -> Bool {
  station.is_waiting(feeder)
    and keeps_to_overloads(station.study, station.kva_with(feeder), station.now)
    and stays_under_limit(station.study, station.kva_with(feeder), station.now)
}

spec fn nobody_is_ready(station: Substation) -> Bool {
  every feeder in 0..station.study.feeders.size { not is_ready(station, feeder) }
}

// A feeder has priority by being essential, or else by being off for longer, or else by being
// listed earlier.
spec fn outranks(station: Substation, a: Size, b: Size) -> Bool {
  feeders = station.study.feeders
  if a >= feeders.size or b >= feeders.size { return false }
  if feeders[a].is_essential != feeders[b].is_essential { return feeders[a].is_essential }
  if station.off_at(a) != station.off_at(b) { return station.off_at(a) < station.off_at(b) }
  a < b
}

spec fn is_first_in_line(station: Substation, chosen: Size) -> Bool {
  count = station.study.feeders.size
  chosen < count and is_ready(station, chosen) and every other in 0..count {
    if other != chosen and is_ready(station, other) { outranks(station, chosen, other) }
  }
}

// Returns the feeder to reconnect now, if any fits. A tie goes to the one that's listed first.
fn next_feeder(station: Substation) -> Size? {
  proved require station.now < station.study.minutes

  claim if result is some(chosen) {
    is_first_in_line(station, chosen)
  } else {
    nobody_is_ready(station)
  }

  var best: Size? = none
  for feeder in 0..station.study.feeders.size {
    // `best` is first in line among the feeders so far. The prover doesn't always find this alone.
    invariant if best is some(chosen) { chosen < feeder and is_ready(station, chosen) }
    invariant every other in 0..feeder {
      if is_ready(station, other) {
        best is some(chosen) and (other == chosen or outranks(station, chosen, other))
      }
    }

    if not station.is_waiting(feeder) { continue }
    if best is some(rival) and not goes_before(station, feeder, rival) { continue }
    if station.fits(feeder) { best = feeder }
  }

  best
}

fn goes_before(station: Substation, feeder: Size, rival: Size) -> Bool {
  is_essential = station.study.feeders[feeder].is_essential
  if is_essential != station.study.feeders[rival].is_essential { return is_essential }
  station.off_at(feeder) < station.off_at(rival)
}

// A wait is judged by the look-ahead that the feeder would have if it were closed too.
spec fn cause_of_wait(station: Substation, feeder: Size) -> Cause? {
  if feeder >= station.study.feeders.size or not station.is_waiting(feeder) { return none }
  trial = station.kva_with(feeder)
  if not keeps_to_overloads(station.study, trial, station.now) { return :load }
  if not stays_under_limit(station.study, trial, station.now) { return :heat }
  :switching
}

// Returns why each feeder is left waiting, once this minute's reconnections have been made.
fn judge_waits(station: Substation) -> List<Cause?> {
  proved require station.now < station.study.minutes,
    station.is_in_gap() or nobody_is_ready(station)

  claim result.size == station.study.feeders.size
  claim every feeder, cause in result { cause == cause_of_wait(station, feeder) }

  var causes = List<Cause?>.filled(station.study.feeders.size, none)
  for feeder in 0..causes.size {
    if not station.is_waiting(feeder) { continue }

    // Outside a gap, the feeder is known not to fit, so the slow look-ahead for heat isn't
    // repeated.
    causes[feeder] = if not station.fits_load(feeder) {
      :load
    } else if station.is_in_gap() and station.fits_heat(feeder) {
      :switching
    } else {
      :heat
    }
  }

  causes
}
