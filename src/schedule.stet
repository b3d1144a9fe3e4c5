// When one feeder has to be off. It's consulted in every minute, so it's kept in order for a binary
// search.

// A scheduled outage. The feeder may be reconnected at `end`.
pub data Outage { start: Size, end: Size } where start < end

pub type Schedule { pub readonly outages: List<Outage> }
  claim are_in_order_and_apart(@outages)

spec fn are_in_order_and_apart(outages: [Outage]) -> Bool {
  every later in 0..outages.size {
    every earlier in 0..later { outages[earlier].end < outages[later].start }
  }
}

pub spec fn covers(outages: [Outage], minute: Int) -> Bool {
  any outage in outages { outage.start <= minute < outage.end }
}

// The outages may come in any order. Those that touch or overlap become one.
pub fn Schedule.of(listed: [Outage]) -> Schedule {
  claim every minute: Int { covers(result.outages, minute) == covers(listed, minute) }

  sorted = listed.sorted_by(outage => outage.start)
  var outages = List<Outage>()
  for index, next in sorted {
    invariant every minute: Int { covers(outages, minute) == covers(sorted[..index], minute) }
    invariant if outages.last() is some(last) {
      index > 0 and last.start <= sorted[index - 1].start
    }

    if outages.last() is some(last) and next.start <= last.end {
      outages[outages.size - 1] = Outage { start: last.start, end: max(last.end, next.end) }
    } else {
      outages.push(next)
    }
  }

  Schedule { outages }
}

// Returns the outage that this minute is in, or else the next one to start.
pub fn Schedule.current_or_next(self, minute: Int) -> Outage? {
  @outages.get(@outages.partition_point(outage => outage.end <= minute))
}
