// Finds the timer's closing that a warning follows, if the last closing before it is a timer's.
import ./downtime { Interruption }

// Returns the time of the timer's closing that the heat at `time` follows. A closing at that very
// time hasn't added any heat yet.
pub fn timer_before_heat(all: [Interruption], time: Size) -> Size? {
  last_closing_if_timer(all, end: time)
}

// The same for the load in `minute`. A closing in that very minute is already part of its load, so
// the search ends a minute later.
pub fn timer_before_load(all: [Interruption], minute: Size) -> Size? {
  last_closing_if_timer(all, end: minute + 1)
}

// A timer closes at `at`. Before `end`, no timer closes later, and the operator closes nothing then
// or later.
spec fn is_last_closing_by_timer(all: [Interruption], at: Size, end: Int) -> Bool {
  at < end and any it in all { it.by_timer and it.on_at == some(at) } and every it in all {
    if it.on_at is some(on_at) and on_at < end {
      if it.by_timer { on_at <= at } else { on_at < at }
    }
  }
}

// If the last closing before `end` is a timer's, returns its time. Within a minute, the timers
// close before the reconnections.
fn last_closing_if_timer(all: [Interruption], end: Int) -> Size? {
  claim if result is some(at) { is_last_closing_by_timer(all, at, end) }
  claim every at: Size {
    if is_last_closing_by_timer(all, at, end) { result == some(at) }
  }

  last = try all.filter_map(it => it.on_at).filter(on_at => on_at < end).max()
  if all.any(it => it.on_at == some(last) and not it.by_timer) { none } else { last }
}
