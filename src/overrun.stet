// Finds the rebounds that a timetable uses for a longer outage than they cover. A surge stops
// growing at the last point, so it may then be too low.
import ./substation { Substation }

// Both figures are minutes of outage.
pub data Overrun { rebound_name: Text, ends_at: F64, used_for: F64 }

// Returns the longest overrun of each rebound that has one, in the order that feeders name them.
pub fn overruns(station: Substation) -> List<Overrun> {
  var names = List<Text>()
  for feeder in station.study.feeders { names.push_unique(feeder.rebound_name) }
  names.filter_map(name => longest_overrun(station, name))
}

fn longest_overrun(station: Substation, rebound_name: Str) -> Overrun? {
  var longest: Overrun? = none
  for index, closing in station.reconnections {
    feeder = station.study.feeders[closing.feeder]
    if feeder.rebound_name != rebound_name { continue }
    ends_at = feeder.rebound.last_outage_minutes()
    used_for = station.surges[index].whole_outage_minutes()
    if used_for > (longest?.used_for else ends_at) {
      longest = Overrun { rebound_name, ends_at, used_for }
    }
  }

  longest
}
