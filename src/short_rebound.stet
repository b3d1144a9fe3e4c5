// A rebound is "short" if a timetable uses it for a longer outage than its last point covers. A
// surge stops growing at that point, so it may then be too low.
import ./rounding { whole_minutes }
import ./substation { Substation }
import ./timetable { surge_of }

// Both figures are minutes of outage.
pub data ShortRebound { rebound_name: Text, ends_at: F64, used_for: F64 }

// The rebound of the closing at this place in the timetable, if that closing's surge goes by more
// whole minutes than its last point.
spec fn short_rebound_at(station: Substation, index: Int) -> ShortRebound? {
  surge = try surge_of(station.study, station.closings, index)
  feeder = station.study.feeders[station.closings[index].feeder]
  ends_at = feeder.rebound.growth[feeder.rebound.growth.size - 1].outage_minutes
  used_for = whole_minutes(surge.outage_minutes)
  if used_for > ends_at {
    ShortRebound { rebound_name: feeder.rebound_name, ends_at, used_for }
  } else {
    none
  }
}

// Each of these is some closing's, and no closing uses its rebound for longer. A rebound that isn't
// here is short for no closing.
pub spec fn are_all_short_rebounds(all: [ShortRebound], station: Substation) -> Bool {
  count = station.closings.size
  every it in all {
    any index in 0..count { identical(short_rebound_at(station, index), some(it)) }
  }
    and every index in 0..count {
      if short_rebound_at(station, index) is some(found) {
        any it in all {
          it.rebound_name == found.rebound_name and it.used_for >= found.used_for
        }
      }
    }
}

// Returns each short rebound with its longest use, in the order that feeders name them.
pub fn short_rebounds(station: Substation) -> List<ShortRebound> {
  claim are_all_short_rebounds(result, station)

  var names = List<Text>()
  for index, feeder in station.study.feeders {
    invariant every earlier in 0..index { names.has(station.study.feeders[earlier].rebound_name) }

    names.push_unique(feeder.rebound_name)
  }

  names.filter_map(name => longest_use_if_short(station, name))
}

fn longest_use_if_short(station: Substation, rebound_name: Str) -> ShortRebound? {
  claim if result is some(it) {
    it.rebound_name == rebound_name and any index in 0..station.closings.size {
      identical(short_rebound_at(station, index), result)
    }
  }

  claim every index in 0..station.closings.size {
    if short_rebound_at(station, index) is some(found) and found.rebound_name == rebound_name {
      result is some(it) and it.used_for >= found.used_for
    }
  }

  var longest: ShortRebound? = none
  for closing in station.closings {
    feeder = station.study.feeders[closing.feeder]
    if feeder.rebound_name != rebound_name { continue }
    ends_at = feeder.rebound.last_outage_minutes()
    used_for = whole_minutes(closing.surge.outage_minutes)
    if used_for > ends_at and used_for > (longest?.used_for else 0.0) {
      longest = ShortRebound { rebound_name, ends_at, used_for }
    }
  }

  longest
}
