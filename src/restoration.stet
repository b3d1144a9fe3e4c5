// The ways of bringing feeders back. Each returns the substation as it is at the study's end.
import ./study { Study }
import ./substation { Substation }

// Reconnects each feeder in the minute that its outage ends, however hot the transformer gets.
pub fn all_at_once(study: Study) -> Substation {
  var station = Substation.new(study)
  while station.now < study.minutes {
    for feeder in 0..study.feeders.size {
      if station.is_waiting(feeder) { station.reconnect(feeder) }
    }

    station.pass_minute()
  }

  station
}

// Reconnects feeders one at a time, each as soon as it fits. Several may fit in the same minute.
pub fn staged(study: Study) -> Substation {
  var station = Substation.new(study)
  while station.now < study.minutes {
    while next_feeder(station) is some(feeder) { station.reconnect(feeder) }
    station.pass_minute()
  }

  station
}

// Returns the feeder to reconnect now, if any fits. A tie goes to the one that's listed first.
fn next_feeder(station: Substation) -> Size? {
  var best: Size? = none
  for feeder in 0..station.study.feeders.size {
    if not station.is_waiting(feeder) { continue }
    if best is some(rival) and not goes_before(station, feeder, rival) { continue }
    if station.fits(feeder) { best = feeder }
  }

  best
}

fn goes_before(station: Substation, feeder: Size, rival: Size) -> Bool {
  is_essential = station.study.feeders[feeder].is_essential
  if is_essential != station.study.feeders[rival].is_essential { return is_essential }
  station.off_at(feeder) < station.off_at(rival)
}
