// The overcurrent protection's limits on how long the transformer may carry a high load.
import ./ranges { Minutes, Positive }
import ./rounding { reaches }

// The load may be at or over `kva` for at most `minutes` in a row.
pub data Overload { kva: Positive, minutes: Minutes }

// The load is at or over the limit in this minute, and in all of those before it that the limit
// allows. Nothing before the study counts.
pub spec fn breaks(limit: Overload, kva: [F64], minute: Int) -> Bool {
  limit.minutes <= minute < kva.size
    and every at in minute - limit.minutes..=minute { reaches(kva[at], limit.kva) }
}

pub spec fn breaks_any(limits: [Overload], kva: [F64], minute: Int) -> Bool {
  any limit in limits { breaks(limit, kva, minute) }
}

// For each limit, `runs` has how many minutes in a row the load has been at or over it by `time`.
pub spec fn are_runs(runs: [Size], limits: [Overload], kva: [F64], time: Int) -> Bool {
  runs.size == limits.size and time <= kva.size and every i, run in runs {
    run <= time
      and (run == time or not reaches(kva[time - run - 1], limits[i].kva))
      and every at in time - run..time { reaches(kva[at], limits[i].kva) }
  }
}

// Counts a minute at this load in each limit's run. Returns the first limit that the minute breaks.
pub fn count_minute(edit runs: [Size], limits: [Overload], kva: F64) -> Size? {
  require runs.size == limits.size

  claim every i, run in runs {
    run == if reaches(kva, limits[i].kva) { (old runs)[i] + 1 } else { 0 }
  }

  claim every i in 0..(result else limits.size) { runs[i] <= limits[i].minutes }
  claim if result is some(i) { i < limits.size and runs[i] > limits[i].minutes }

  var broken: Size? = none
  for i, limit in limits {
    runs[i] = if reaches(kva, limit.kva) { runs[i] + 1 } else { 0 }
    if broken is none and runs[i] > limit.minutes { broken = i }
  }

  broken
}
