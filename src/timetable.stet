// What a timetable means, worked out from the study and the list of closings alone. Claims
// compare the substation's running records with this, so none of its code may be used here.
import ./rebound { Rebound, Surge }
import ./study { Feeder, Study }

// A feeder, by its place in the study, that went off and was brought back. Its breaker is closed
// either by its timer or by the operator, and only the operator's closing is a "reconnection".
pub data Closing {
  feeder: Size,
  off_at: Size,
  on_at: Size,
  by_timer: Bool,
  surge: Surge,  // the substation's record, so nothing below reads it: see `surge_of`
}

// A timetable is in the order that it's planned in, which isn't the order of time. All of the
// timers' closings come first, even the latest, since every look-ahead has to see them. The
// reconnections follow in order of time, so the latest of those is last.
pub spec fn is_in_planning_order(timetable: [Closing]) -> Bool {
  every later in 0..timetable.size {
    every earlier in 0..later {
      if not timetable[earlier].by_timer {
        not timetable[later].by_timer and timetable[earlier].on_at <= timetable[later].on_at
      }
    }
  }
}

// Each reconnection comes at least `gap` minutes after every one that's listed before it.
pub spec fn keeps_the_gap(timetable: [Closing], gap: Int) -> Bool {
  every later in 0..timetable.size {
    every earlier in 0..later {
      if not timetable[earlier].by_timer and not timetable[later].by_timer {
        timetable[later].on_at - timetable[earlier].on_at >= gap
      }
    }
  }
}

// A breaker that's closed at `closed_at` is closed in `minute` too, as no cut comes between.
pub spec fn lasts(feeder: Feeder, closed_at: Size, minute: Size) -> Bool {
  closed_at <= minute and every at in closed_at..=minute { not feeder.is_scheduled_off(at) }
}

// How many of a feeder's closings last until `minute`. Each breaker is closed at the start.
pub spec fn count_lasting(study: Study, timetable: [Closing], feeder: Size, minute: Size) -> Int {
  if feeder >= study.feeders.size { return 0 }
  (if lasts(study.feeders[feeder], 0, minute) { 1 } else { 0 })
    + timetable.count(it => it.feeder == feeder and lasts(study.feeders[feeder], it.on_at, minute))
}

pub spec fn is_on(study: Study, timetable: [Closing], feeder: Size, minute: Size) -> Bool {
  claim if result {
    feeder < study.feeders.size and not study.feeders[feeder].is_scheduled_off(minute)
  }

  count_lasting(study, timetable, feeder, minute) > 0
}

// In the whole study, a feeder that's on a timer is off in just the minutes that it's scheduled to
// be.
pub spec fn keeps_to_its_timer(study: Study, timetable: [Closing], feeder: Size) -> Bool {
  feeder < study.feeders.size
    and if study.feeders[feeder].has_timer {
      every minute in 0..study.minutes {
        is_on(study, timetable, feeder, minute) != study.feeders[feeder].is_scheduled_off(minute)
      }
    }
}

// How many of the minutes before `end` a feeder is off for, outside its scheduled outages.
pub spec fn extra_outage(study: Study, timetable: [Closing], feeder: Size, end: Size) -> Int {
  if feeder >= study.feeders.size { return 0 }
  range_list(0, end).count(minute => {
    not (is_on(study, timetable, feeder, minute) or study.feeders[feeder].is_scheduled_off(minute))
  })
}

// When a feeder's breaker was last closed.
pub spec fn last_closed_at(timetable: [Closing], feeder: Size) -> Size {
  last = timetable.last() else return 0
  if last.feeder == feeder { return last.on_at }
  last_closed_at(timetable[..timetable.size - 1], feeder)
}

// The surge that followed. It goes by the whole time off, and by what the supply before hadn't yet
// made up for when it was cut.
pub spec fn last_surge(rebound: Rebound, timetable: [Closing], feeder: Size) -> Surge {
  last = timetable.last() else return rebound.after(0.0)
  earlier = timetable[..timetable.size - 1]
  surge = last_surge(rebound, earlier, feeder)
  if last.feeder != feeder { return surge }
  carried_over = surge.unrecovered_minutes(last.off_at - last_closed_at(earlier, feeder))
  rebound.after(F64(last.on_at - last.off_at) + carried_over)
}

// The surge that followed the closing at this place in the timetable.
pub spec fn surge_of(study: Study, timetable: [Closing], index: Int) -> Surge? {
  closing = try timetable.get(index)
  feeder = try study.feeders.get(closing.feeder)
  last_surge(feeder.rebound, timetable[..index + 1], closing.feeder)
}

// The load in one minute of the feeders that haven't been cut since the start.
pub spec fn uncut_kva(feeders: [Feeder], minute: Size) -> F64 {
  last = feeders.last() else return 0.0
  others = uncut_kva(feeders[..feeders.size - 1], minute)
  if not lasts(last, 0, minute) { return others }
  others + last.normal_kva(minute) * last.rebound.after(0.0).factor(minute)
}

// The transformer's load in one minute: each closing that lasts until then adds its feeder's normal
// load, times its surge. They're added in the order that they were made, which fixes the rounding.
pub spec fn kva_at(study: Study, timetable: [Closing], minute: Size) -> F64 {
  last = timetable.last() else return uncut_kva(study.feeders, minute)
  others = kva_at(study, timetable[..timetable.size - 1], minute)
  feeder = study.feeders.get(last.feeder) else return others
  if not lasts(feeder, last.on_at, minute) { return others }
  surge = last_surge(feeder.rebound, timetable, last.feeder)
  others + feeder.normal_kva(minute) * surge.factor(minute - last.on_at)
}
