// Values that several modules' tests share.
import ./clock { LocalTime }
import ./rebound { Growth, Rebound }
import ./schedule { Outage, Schedule }
import ./study { Feeder, Study }
import ./thermal { Limit, Transformer }

// A fan-cooled transformer, whose hot spot settles 80 K over the air at its rated load.
pub const transformer = Transformer {
  rated_kva: 1000.0,
  oil_rise: 45.0,
  winding_rise: 35.0,
  loss_ratio: 8.0,
  oil_exponent: 0.8,
  winding_exponent: 1.3,
  oil_minutes: 150.0,
  winding_minutes: 7.0,
  k11: 0.5,
  k21: 2.0,
  k22: 2.0,
  paper: :kraft,
}

pub const homes = Rebound {
  growth: [
    Growth { outage_minutes: 60.0, peak_factor: 2.0, hold_minutes: 10.0 },
    Growth { outage_minutes: 180.0, peak_factor: 2.5, hold_minutes: 30.0 },
  ],
  decay_minutes: 20.0,
}

// A feeder of homes whose normal load is the same all day. Each outage is its start and its end.
pub fn feeder(name: Str, kva: F64, outages: [(Size, Size)]) -> Feeder {
  Feeder {
    name,
    is_essential: false,
    has_timer: false,
    daily_kva: List.filled(1440, kva),
    rebound_name: "homes",
    rebound: homes,
    schedule: Schedule.of(outages.map(((start, end)) => Outage { start, end })),
  }
}

pub fn essential(ordinary: Feeder) -> Feeder { Feeder { ..ordinary, is_essential: true } }

pub fn timed(ordinary: Feeder) -> Feeder { Feeder { ..ordinary, has_timer: true } }

// In these minutes of the day, the feeder's load is too large to carry for even a minute.
pub fn too_heavy(light: Feeder, from: Size, until: Size = 1440) -> Feeder {
  daily_kva =
    List.filled_by(1440, at => if from <= at < until { 9000.0 } else { light.daily_kva[at] })
  Feeder { ..light, daily_kva }
}

// A small study file, which tests vary by replacing parts of its text.
pub const file: Str = embed "../test/small.json"

// Ten hours at 20 °C, with a limit of 120 °C and a look-ahead of two hours. It has no gap and no
// overload limit.
pub fn study_of(feeders: [Feeder]) -> Study {
  Study {
    start: LocalTime { minutes: 0 },
    minutes: 600,
    look_ahead: 120,
    reconnection_gap: 0,
    transformer,
    limit: Limit { winding: 120.0 },
    overloads: [],
    air: List.filled(720, 20.0),
    feeders,
  }
}
