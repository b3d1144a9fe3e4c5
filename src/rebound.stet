// The surge in demand after an outage, when every water heater and refrigerator starts at once.
// Demand holds at a multiple of normal while they all run, and then decays as thermostats open.
import json { Json }
import ./curve { Curve, Point }
import ./ranges { AtLeastOne, NotNegative, Positive }

// The surge that follows an outage of one length.
pub data Growth { outage_minutes: Positive, peak_factor: AtLeastOne, hold_minutes: NotNegative }

pub type Growths = List<Growth>
  where it.size > 0, "needs at least one point",
    is_in_order(it), "must be in order of outage_minutes, with none repeated"

fn is_in_order(growth: [Growth]) -> Bool {
  every i in 1..growth.size { growth[i - 1].outage_minutes < growth[i].outage_minutes }
}

// How one kind of customer's surge grows with the length of the outage.
pub data Rebound { growth: Growths, decay_minutes: Positive }

pub Rebound is Json

pub data Surge { outage_minutes: F64, peak_factor: F64, hold_minutes: F64, decay_minutes: F64 }

// An outage of no length has no surge, and one that's longer than any point has the last point's.
pub fn Rebound.after(self, outage_minutes: F64) -> Surge {
  var peaks: List<Point> = [Point { x: 0.0, y: 1.0 }]
  var holds: List<Point> = [Point { x: 0.0, y: 0.0 }]
  for point in @growth {
    peaks.push(Point { x: point.outage_minutes, y: point.peak_factor })
    holds.push(Point { x: point.outage_minutes, y: point.hold_minutes })
  }

  Surge {
    outage_minutes,
    peak_factor: Curve { points: peaks }.at(outage_minutes),
    hold_minutes: Curve { points: holds }.at(outage_minutes),
    decay_minutes: @decay_minutes,
  }
}

// The longest outage that the rebound covers.
pub fn Rebound.last_outage_minutes(self) -> F64 { @growth[@growth.size - 1].outage_minutes }

// Returns the demand as a multiple of normal, once the feeder has been on for `minutes_on`.
pub fn Surge.factor(self, minutes_on: Int) -> F64 {
  1.0 + (@peak_factor - 1.0) * @share_left(minutes_on)
}

// A surge never quite decays to nothing, so it counts as over once demand is within 1% of normal.
pub fn Surge.is_over(self, minutes_on: Int) -> Bool { @factor(minutes_on) <= 1.01 }

// Returns how much of the outage the appliances haven't yet made up for. If the feeder is cut
// again, that counts toward the next surge, since a few minutes of power don't reheat the water.
pub fn Surge.unrecovered_minutes(self, minutes_on: Int) -> F64 {
  @outage_minutes * @share_left(minutes_on)
}

fn Surge.share_left(self, minutes_on: Int) -> F64 {
  decaying = F64(minutes_on) - @hold_minutes
  if decaying <= 0.0 { 1.0 } else { (-decaying / @decay_minutes).exp() }
}
