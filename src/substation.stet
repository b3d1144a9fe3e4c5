// A substation as it goes through a study, a minute at a time. The scheduled cuts happen by
// themselves, as do the closings of any timers that were set. The caller decides when each other
// feeder is reconnected.
import ./delay { Cause, Delay }
import ./overload { are_runs, breaks_any, count_minute }
import ./rebound { Surge }
import ./study { Feeder, Study }
import ./thermal { Heat }
import ./timetable {
  Closing, is_in_planning_order, count_lasting, extra_outage, is_on, keeps_to_its_timer, kva_at,
  last_closed_at, last_surge, lasts, surge_of, uncut_kva,
}

// A stretch of time in which a feeder is on. It lasts until the feeder's next scheduled cut.
data Supply { on_at: Size, off_at: Size, surge: Surge }

pub type Substation {
  pub readonly study: read Study,
  pub readonly now: Size,
  pub readonly heat: Heat,
  // The transformer's load in each minute. From `now` on, it's what the load will be unless
  // another feeder is reconnected.
  pub readonly kva: List<F64>,
  runs: List<Size>,  // the minutes in a row that the load has been at or over each overload limit
  supplies: List<Supply>,  // each feeder's last in `closings`
  // All of the timers' closings, even those to come, and then the reconnections so far. For why
  // that isn't the order of time, see `is_in_planning_order`.
  pub readonly closings: List<Closing>,
  pub readonly delays: List<Delay>,  // each feeder's so far
}
  claim @now <= @study.minutes and @kva.size == @study.air.size
  claim @supplies.size == @study.feeders.size and @delays.size == @study.feeders.size
  claim every supply in @supplies { supply.off_at <= @kva.size }
  claim identical(@heat, heat_at(@study, @kva, @now))
  claim are_runs(@runs, @study.overloads, @kva, @now)
  // No feeder is reconnected during one of its scheduled outages.
  claim every it in @closings {
    it.feeder < @study.feeders.size
      and it.off_at <= it.on_at
      and (it.by_timer or it.on_at <= @now)
      and it.on_at < min(@study.minutes, @supplies[it.feeder].off_at)
      and not @study.feeders[it.feeder].is_scheduled_off(it.on_at)
  }
  // A timer closes as soon as the schedule lets it.
  claim every it in @closings {
    if it.by_timer {
      is_all_scheduled(@study.feeders[it.feeder], it.off_at, it.on_at)
    }
  }
  claim is_in_planning_order(@closings)
  claim every feeder, supply in @supplies {
    every minute in 0..@kva.size {
      is_accounted_for(@study, @closings, feeder, supply.off_at, minute)
    }
  }
  // Each feeder's latest supply is the one that the closings give it.
  claim every feeder, supply in @supplies {
    supply.on_at == last_closed_at(@closings, feeder)
      and identical(supply.surge, last_surge(@study.feeders[feeder].rebound, @closings, feeder))
  }
  claim every index, it in @closings {
    identical(some(it.surge), surge_of(@study, @closings, index))
  }
  // The loads are those of the closings, and of nothing else.
  claim every minute, kva in @kva { identical(kva, kva_at(@study, @closings, minute)) }
  // A feeder's causes add up to its extra minutes.
  claim every feeder, delay in @delays {
    delay.total() == extra_outage(@study, @closings, feeder, @now)
  }

// Exactly one of these is so in this minute, and only once: the feeder is on, it's off until one of
// its closings, or it has gone off for the last time, which is at `off_at`.
spec fn is_accounted_for(
  study: Study,
  closings: [Closing],
  feeder: Size,
  off_at: Size,
  minute: Size,
) -> Bool {
  count_lasting(study, closings, feeder, minute)
      + closings.count(it => it.feeder == feeder and it.off_at <= minute < it.on_at)
    == if minute < off_at { 1 } else { 0 }
}

spec fn is_all_scheduled(feeder: Feeder, from: Int, until: Int) -> Bool {
  every minute in from..until { feeder.is_scheduled_off(minute) }
}

// The transformer's heat at `time`, if it has carried these loads since the study's start.
pub spec fn heat_at(study: Study, kva: [F64], time: Int) -> Heat {
  if time <= 0 or time > kva.size or time > study.air.size { return starting_heat(study) }
  study.transformer.step(heat_at(study, kva, time - 1), kva[time - 1], study.air[time - 1])
}

// Under these loads, the transformer is under its limit throughout a look-ahead from `time`.
pub spec fn stays_under_limit(study: Study, kva: [F64], time: Int) -> Bool {
  every later in time..=time + study.look_ahead { study.limit.allows(heat_at(study, kva, later)) }
}

// Under these loads, no minute of a look-ahead from `time` breaks an overload limit.
pub spec fn keeps_to_overloads(study: Study, kva: [F64], time: Int) -> Bool {
  every minute in time..time + study.look_ahead { not breaks_any(study.overloads, kva, minute) }
}

// Later loads don't change the heat at an earlier time.
proof fn past_is_settled(study: Study, a: [F64], b: [F64], time: Int) {
  require a.size == b.size,
    time <= a.size,
    every minute in 0..time { identical(a[minute], b[minute]) }
  claim identical(heat_at(study, a, time), heat_at(study, b, time))

  if time > 0 { past_is_settled(study, a, b, time - 1) }
}

// Starts with every feeder on, at its normal load.
pub fn Substation.new(study: Study) -> Substation {
  claim identical(result.study, study) and result.now == 0 and result.closings.is_empty()

  var kva = List.filled(study.air.size, 0.0), supplies = List<Supply>()
  for index, feeder in study.feeders {
    // The loads so far are those of the feeders so far, each until its first cut.
    invariant every minute, load in kva {
      identical(load, uncut_kva(study.feeders[..index], minute))
    }

    // None of them has had an outage to make up for.
    invariant every i, supply in supplies {
      supply.on_at == 0 and identical(supply.surge, study.feeders[i].rebound.after(0.0))
    }

    invariant supplies.size == index and every i, supply in supplies {
      supply.off_at <= kva.size and every minute in 0..kva.size {
        lasts(study.feeders[i], 0, minute) == (minute < supply.off_at)
      }
    }

    supply = Supply {
      on_at: 0,
      off_at: feeder.next_cut(0, study.air.size),
      surge: feeder.rebound.after(0.0),
    }

    add_demand(edit kva, feeder, supply)
    supplies.push(supply)
  }

  Substation {
    study,
    now: 0,
    heat: starting_heat(study),
    kva,
    runs: List.filled(study.overloads.size, 0),
    supplies,
    closings: [],
    delays: List.filled(study.feeders.size, Delay {}),
  }
}

// Starts in the same way, but with every timer's closings already in the loads. They depend on the
// schedule alone, and a look-ahead has to see those that are still to come.
pub fn Substation.with_timers(study: Study) -> Substation {
  claim identical(result.study, study) and result.now == 0
  claim every it in result.closings { it.by_timer and study.feeders[it.feeder].has_timer }
  claim every feeder in 0..study.feeders.size { keeps_to_its_timer(study, result.closings, feeder) }

  var station = Substation.new(study)
  for index, feeder in study.feeders {
    // Only the earlier feeders' timers have closed so far.
    invariant every it in station.closings {
      it.by_timer and it.feeder < index and study.feeders[it.feeder].has_timer
    }

    // Their closings are all in.
    invariant every earlier in 0..index { keeps_to_its_timer(study, station.closings, earlier) }

    if not feeder.has_timer { continue }
    for minute in 0..study.minutes {
      // This feeder's closings join them, and no other's.
      invariant every it in station.closings {
        it.by_timer and it.feeder <= index and study.feeders[it.feeder].has_timer
      }

      invariant every earlier in 0..index { keeps_to_its_timer(study, station.closings, earlier) }

      invariant every earlier in 0..minute {
        is_on(study, station.closings, index, earlier) != feeder.is_scheduled_off(earlier)
      }

      if station.is_due(index, minute) { station.close(index, minute, by_timer: true) }
    }
  }

  station
}

// The transformer is taken to have settled at the load and the air of the study's first minute.
fn starting_heat(study: Study) -> Heat {
  study.transformer.settled(study.feeders.sum(feeder => feeder.normal_kva(0)), study.air[0])
}

fn Supply.demand(self, feeder: Feeder, minute: Size) -> F64 {
  feeder.normal_kva(minute) * @surge.factor(minute - @on_at)
}

spec fn with_demand(kva: [F64], feeder: Feeder, supply: Supply) -> [F64] {
  claim result.size == kva.size

  range_list(0, kva.size).map(minute => {
    if supply.on_at <= minute < supply.off_at {
      kva[minute] + supply.demand(feeder, minute)
    } else {
      kva[minute]
    }
  })
}

fn add_demand(edit kva: [F64], feeder: Feeder, supply: Supply) {
  claim identical(kva, with_demand(old kva, feeder, supply))

  for minute in supply.on_at..supply.off_at { kva[minute] += supply.demand(feeder, minute) }
}

// Returns when the feeder went off, or will, with no closing yet to bring it back.
pub fn Substation.off_at(self, feeder: Size) -> Size {
  claim every minute in result..@kva.size { not is_on(@study, @closings, feeder, minute) }
  claim result == 0 or is_on(@study, @closings, feeder, result - 1)

  off_at = @supplies[feeder].off_at

  // Its earlier interruptions had all ended by the minute before, so then it was on.
  prove if off_at > 0 {
    is_accounted_for(@study, @closings, feeder, off_at, off_at - 1)
      and @closings.count(it => it.feeder == feeder and it.off_at <= off_at - 1 < it.on_at) == 0
  }

  off_at
}

// A feeder is waiting if it's off, and the schedule doesn't say that it has to be.
pub fn Substation.is_waiting(self, feeder: Size) -> Bool {
  claim if @now < @study.minutes {
    result
      == not (is_on(@study, @closings, feeder, @now)
        or @study.feeders[feeder].is_scheduled_off(@now))
  }

  @is_due(feeder, @now)
}

fn Substation.is_due(self, feeder: Size, minute: Size) -> Bool {
  claim if @now <= minute < @study.minutes {
    result
      == not (is_on(@study, @closings, feeder, minute)
        or @study.feeders[feeder].is_scheduled_off(minute))
  }

  @off_at(feeder) <= minute and not @study.feeders[feeder].is_scheduled_off(minute)
}

// True if the last reconnection was too recent for there to be another now.
pub fn Substation.is_in_gap(self) -> Bool {
  claim result == any it in @closings {
    not it.by_timer and @now - it.on_at < @study.reconnection_gap
  }

  // In planning order, the last closing is the latest reconnection, if there has been one.
  @closings.last() is some(last)
    and not last.by_timer
    and @now - last.on_at < @study.reconnection_gap
}

// Returns the supply that a feeder would have if it came back at `on_at`.
fn Substation.next_supply(self, feeder: Size, on_at: Size) -> Supply {
  last = @supplies[feeder]
  carried_over = last.surge.unrecovered_minutes(last.off_at - last.on_at)
  Supply {
    on_at,
    off_at: @study.feeders[feeder].next_cut(on_at, @kva.size),
    surge: @study.feeders[feeder].rebound.after(F64(on_at - last.off_at) + carried_over),
  }
}

// The loads that the transformer would carry if this feeder were reconnected now.
pub spec fn Substation.kva_with(self, feeder: Size) -> [F64] {
  with_demand(@kva, @study.feeders[feeder], @next_supply(feeder, @now))
}

// Returns the load in one minute from now on, if this feeder had this supply too.
fn Substation.trial_kva(self, feeder: Size, supply: Supply, minute: Size) -> F64 {
  if minute >= supply.off_at { return @kva[minute] }
  @kva[minute] + supply.demand(@study.feeders[feeder], minute)
}

// The look-ahead, which has a waiting feeder reconnected now, and after it only the timers.
pub fn Substation.fits(self, feeder: Size) -> Bool {
  proved require @now < @study.minutes, feeder < @study.feeders.size, @is_waiting(feeder)

  claim result
    == (keeps_to_overloads(@study, @kva_with(feeder), @now)
      and stays_under_limit(@study, @kva_with(feeder), @now))

  @fits_load(feeder) and @fits_heat(feeder)
}

// True if no minute of the look-ahead breaks an overload limit.
pub fn Substation.fits_load(self, feeder: Size) -> Bool {
  proved require @now < @study.minutes, feeder < @study.feeders.size, @is_waiting(feeder)

  claim result == keeps_to_overloads(@study, @kva_with(feeder), @now)

  if @study.overloads.is_empty() { return true }
  supply = @next_supply(feeder, @now)
  spec trial = @kva_with(feeder)
  var runs = copy @runs
  for minute in @now..@now + @study.look_ahead {
    invariant are_runs(runs, @study.overloads, trial, minute)
    invariant every earlier in @now..minute { not breaks_any(@study.overloads, trial, earlier) }

    kva = @trial_kva(feeder, supply, minute)
    if count_minute(edit runs, @study.overloads, kva) is not none {
      prove breaks_any(@study.overloads, trial, minute)
      return false
    }
  }

  true
}

// True if the transformer is under its limit now and after each minute of the look-ahead.
pub fn Substation.fits_heat(self, feeder: Size) -> Bool {
  proved require @now < @study.minutes, feeder < @study.feeders.size, @is_waiting(feeder)

  claim result == stays_under_limit(@study, @kva_with(feeder), @now)

  supply = @next_supply(feeder, @now)
  spec trial = @kva_with(feeder)
  proof past_is_settled(@study, @kva, trial, @now)
  var heat = @heat
  for minute in @now..@now + @study.look_ahead {
    invariant identical(heat, heat_at(@study, trial, minute))
    invariant every time in @now..minute { @study.limit.allows(heat_at(@study, trial, time)) }

    if not @study.limit.allows(heat) { return false }
    heat = @study.transformer.step(heat, @trial_kva(feeder, supply, minute), @study.air[minute])
  }

  @study.limit.allows(heat)
}

pub fn Substation.reconnect(edit self, feeder: Size) {
  proved require @now < @study.minutes, feeder < @study.feeders.size, @is_waiting(feeder)

  claim identical(@kva, (old self).kva_with(feeder)) and @delays == old @delays
  claim identical(
    @closings,
    old @closings + [
      Closing {
        feeder,
        off_at: old @off_at(feeder),
        on_at: @now,
        by_timer: false,
        surge: (old self).next_supply(feeder, @now).surge,
      },
    ],
  )

  claim every time in 0..=@now {
    identical(heat_at(@study, @kva, time), heat_at(@study, old @kva, time))
  }

  claim every minute in 0..@now {
    breaks_any(@study.overloads, @kva, minute) == breaks_any(@study.overloads, old @kva, minute)
  }

  claim every any_feeder in 0..@study.feeders.size {
    every minute in 0..@now {
      is_on(@study, @closings, any_feeder, minute)
        == is_on(@study, old @closings, any_feeder, minute)
    }
  }

  @close(feeder, @now, by_timer: false)
}

// Only a timer's closing may be later than now, and those are all made before the operator's first.
fn Substation.close(edit self, feeder: Size, on_at: Size, by_timer: Bool) {
  proved require on_at < @study.minutes,
    feeder < @study.feeders.size,
    @is_due(feeder, on_at),
    if by_timer {
      @now == 0
        and every it in @closings { it.by_timer }
        and is_all_scheduled(@study.feeders[feeder], @off_at(feeder), on_at)
    } else {
      on_at == @now
    }

  claim every any_feeder in 0..@study.feeders.size {
    every minute in 0..@kva.size {
      is_on(@study, @closings, any_feeder, minute)
        == (is_on(@study, old @closings, any_feeder, minute)
          or (any_feeder == feeder and lasts(@study.feeders[feeder], on_at, minute)))
    }
  }

  supply = @next_supply(feeder, on_at)
  prove every minute in 0..@kva.size {
    lasts(@study.feeders[feeder], on_at, minute) == (on_at <= minute < supply.off_at)
  }

  @closings.push(Closing { feeder, off_at: @off_at(feeder), on_at, by_timer, surge: supply.surge })
  add_demand(edit @kva, @study.feeders[feeder], supply)
  @supplies[feeder] = supply
}

// `causes` says why each feeder waits through this minute, and has none for one that isn't waiting.
pub fn Substation.pass_minute(edit self, causes: [Cause?]) {
  require @now < @study.minutes
  proved require causes.size == @study.feeders.size,
    every feeder, cause in causes { (cause is not none) == @is_waiting(feeder) }

  claim every feeder, delay in @delays { delay.follows((old @delays)[feeder], causes[feeder]) }

  for feeder, cause in causes {
    if cause is some(why) { @delays[feeder].add_minute(why) }
  }

  @heat = @study.transformer.step(@heat, @kva[@now], @study.air[@now])
  _ = count_minute(edit @runs, @study.overloads, @kva[@now])
  @now += 1
}

// True if a closing's look-ahead or its surge goes on past now. A timer has no look-ahead of its
// own, but its closing is given one here, as it is when everything is reconnected at once.
pub fn Substation.is_recovering(self) -> Bool {
  @closings.any(it => @now < it.on_at + @study.look_ahead)
    or @supplies.any(it => @now < it.off_at and not it.surge.is_over(@now - it.on_at))
}

// Returns the heat at each time from the start until now, inclusive.
pub fn Substation.history(self) -> List<Heat> {
  claim result.size == @now + 1
  claim every time, heat in result { identical(heat, heat_at(@study, @kva, time)) }

  var heats: List<Heat> = [starting_heat(@study)]
  for minute in 0..@now {
    heats.push(@study.transformer.step(heats[minute], @kva[minute], @study.air[minute]))
  }

  heats
}
