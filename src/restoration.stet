// The ways of bringing feeders back. Each returns the substation as it is at the study's end.
import ./study { Study }
import ./substation { Substation }

// Reconnects each feeder in the minute that its outage ends, however hot the transformer gets.
pub fn all_at_once(study: Study) -> Substation {
  var station = Substation.new(study)
  while station.now < study.minutes {
    for feeder in 0..study.feeders.size {
      if station.is_waiting(feeder) { station.reconnect(feeder) }
    }

    station.pass_minute()
  }

  station
}
