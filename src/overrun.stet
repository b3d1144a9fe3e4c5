// Finds the rebounds that a timetable uses for a longer outage than they cover. A surge stops
// growing at the last point, so it may then be too low.
import ./substation { Substation }
import ./timetable { surge_of }

// Both figures are minutes of outage.
pub data Overrun { rebound_name: Text, ends_at: F64, used_for: F64 }

// The closing at this place in the timetable, if its surge goes by more whole minutes than its
// rebound's last point.
spec fn overrun_by(station: Substation, index: Int) -> Overrun? {
  surge = try surge_of(station.study, station.closings, index)
  feeder = station.study.feeders[station.closings[index].feeder]
  ends_at = feeder.rebound.growth[feeder.rebound.growth.size - 1].outage_minutes
  used_for = surge.whole_outage_minutes()
  if used_for > ends_at {
    Overrun { rebound_name: feeder.rebound_name, ends_at, used_for }
  } else {
    none
  }
}

// Each of these is some closing's, and no closing with its rebound has a longer one. A rebound that
// isn't here has none at all.
pub spec fn are_longest_overruns(all: [Overrun], station: Substation) -> Bool {
  count = station.closings.size
  every it in all {
    any index in 0..count { identical(overrun_by(station, index), some(it)) }
  }
    and every index in 0..count {
      if overrun_by(station, index) is some(found) {
        any it in all {
          it.rebound_name == found.rebound_name and it.used_for >= found.used_for
        }
      }
    }
}

// Returns the longest overrun of each rebound that has one, in the order that feeders name them.
pub fn overruns(station: Substation) -> List<Overrun> {
  claim are_longest_overruns(result, station)

  var names = List<Text>()
  for index, feeder in station.study.feeders {
    invariant every earlier in 0..index { names.has(station.study.feeders[earlier].rebound_name) }

    names.push_unique(feeder.rebound_name)
  }

  names.filter_map(name => longest_overrun(station, name))
}

fn longest_overrun(station: Substation, rebound_name: Str) -> Overrun? {
  claim if result is some(it) {
    it.rebound_name == rebound_name
      and any index in 0..station.closings.size { identical(overrun_by(station, index), result) }
  }

  claim every index in 0..station.closings.size {
    if overrun_by(station, index) is some(found) and found.rebound_name == rebound_name {
      result is some(it) and it.used_for >= found.used_for
    }
  }

  var longest: Overrun? = none
  for closing in station.closings {
    feeder = station.study.feeders[closing.feeder]
    if feeder.rebound_name != rebound_name { continue }
    ends_at = feeder.rebound.last_outage_minutes()
    used_for = closing.surge.whole_outage_minutes()
    if used_for > ends_at and used_for > (longest?.used_for else 0.0) {
      longest = Overrun { rebound_name, ends_at, used_for }
    }
  }

  longest
}
