// All that the engineer has told us, after it has been checked. A time is a count of minutes from
// the study's start, and minute m lasts from time m to time m + 1.
import ./clock { LocalTime, minutes_per_day }
import ./overload { Overload }
import ./ranges { Minutes }
import ./rebound { Rebound }
import ./schedule { Schedule, covers }
import ./thermal { Limit, Transformer }

pub data Feeder {
  name: Text,
  is_essential: Bool,
  has_timer: Bool,       // it comes back as each outage ends, and can't be held back
  daily_kva: List<F64>,  // the normal load in each of the study's first 1,440 minutes
  rebound_name: Text,
  rebound: Rebound,
  schedule: Schedule,
} where daily_kva.size == minutes_per_day

pub data Study {
  start: LocalTime,
  minutes: Size,
  look_ahead: Size,
  reconnection_gap: Minutes,  // the least time from one reconnection to the next
  transformer: Transformer,
  limit: Limit,
  overloads: List<Overload>,
  air: List<F64>,  // for each minute, as far as the last look-ahead reaches
  feeders: List<Feeder>,
} where minutes > 0, air.size == minutes + look_ahead

pub fn Feeder.normal_kva(self, minute: Size) -> F64 { @daily_kva[minute % minutes_per_day] }

pub fn Feeder.is_scheduled_off(self, minute: Int) -> Bool {
  claim result == covers(@schedule.outages, minute)

  @schedule.current_or_next(minute) is some(outage) and outage.start <= minute
}

// Returns the first minute from `now` on that's in a scheduled outage, or `horizon` if none comes
// before that.
pub fn Feeder.next_cut(self, now: Size, horizon: Size) -> Size {
  require now <= horizon

  claim now <= result <= horizon
  claim result == horizon or @is_scheduled_off(result)
  claim every minute in now..result { not @is_scheduled_off(minute) }

  outage = @schedule.current_or_next(now) else return horizon
  outage.start.clamp(now, horizon)
}

// Returns how many of the minutes from `off_at` until `on_at` aren't in a scheduled outage.
pub fn Feeder.extra_minutes(self, off_at: Size, on_at: Size) -> Size {
  claim result == range_list(off_at, on_at).count(minute => not @is_scheduled_off(minute))

  var extra = 0
  for minute in off_at..on_at {
    if not @is_scheduled_off(minute) { extra += 1 }
  }

  extra
}
