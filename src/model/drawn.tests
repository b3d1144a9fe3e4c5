// Generates the studies that the program is compared with the model on. A `Drawn` is a few small
// numbers, which the tests can draw and shrink, and `Drawn.study` makes a study of them.
import ../overload { Overload }
import ../rebound { Growth, Rebound }
import ../samples
import ../schedule { Outage, Schedule }
import ../study { Feeder, Study }
import ../thermal { Limit, Paper, Transformer }

pub type Tens = Int where 0 <= it <= 12
pub type Load = Int where 0 <= it <= 9
pub type Notch = Int where 0 <= it <= 3

// Times are in tens of minutes, so that outages often touch, overlap and tie.
pub data DrawnOutage { start: Tens, length: Tens }
pub data DrawnGrowth { gap: Tens, peak: Notch, hold: Notch }
pub data DrawnRebound { first: DrawnGrowth, later: [DrawnGrowth?; 2], decay: Notch }
pub data DrawnOverload { level: Tens, minutes: Tens }
pub data DrawnTransformer { notches: [Notch; 11], paper: Paper }

// Where no rebound or transformer is drawn, the sample's is used.
pub data DrawnFeeder {
  is_essential: Bool,
  load: Load,
  outages: [DrawnOutage?; 2],
  rebound: DrawnRebound? = none,
  has_timer: Bool = false,
}

pub data Drawn {
  feeders: [DrawnFeeder?; 4],
  look_ahead: Tens,
  limit: Tens,
  oil_limit: Tens?,
  transformer: DrawnTransformer? = none,
  tail: Tens? = none,  // if it's drawn, the study ends this soon after the last outage
  overloads: [DrawnOverload?; 2] = [none, none],
  reconnection_gap: Tens = 0,  // in single minutes
}

fn DrawnRebound.rebound(self) -> Rebound {
  var growth = List<Growth>(), outage_minutes = 0.0
  for point in [@first] + @later.filter_map(it => it) {
    outage_minutes += 5.0 + 10.0 * F64(point.gap)
    peak_factor = [1.7, 2.6, 1.0, 2.1][point.peak]
    growth.push(Growth { outage_minutes, peak_factor, hold_minutes: 12.5 * F64(point.hold) })
  }

  Rebound { growth, decay_minutes: [17.0, 45.0, 4.0, 0.5][@decay] }
}

// Small numbers are drawn most often, so the first choices are the ones that are least alike.
fn DrawnTransformer.transformer(self) -> Transformer {
  Transformer {
    rated_kva: [800.0, 630.0, 1000.0, 1250.0][@notches[0]],
    oil_rise: [50.0, 38.0, 55.0, 45.0][@notches[1]],
    winding_rise: [22.0, 29.0, 17.0, 35.0][@notches[2]],
    loss_ratio: [5.0, 6.5, 11.0, 8.0][@notches[3]],
    oil_exponent: [0.9, 0.75, 1.0, 0.8][@notches[4]],
    winding_exponent: [1.6, 1.2, 2.0, 1.3][@notches[5]],
    oil_minutes: [180.0, 90.0, 210.0, 20.0][@notches[6]],
    winding_minutes: [4.0, 10.0, 7.0, 0.4][@notches[7]],
    k11: [0.7, 1.1, 1.0, 0.5][@notches[8]],
    k21: [1.45, 2.3, 1.0, 2.0][@notches[9]],
    k22: [3.0, 1.8, 1.0, 2.0][@notches[10]],
    paper: @paper,
  }
}

fn normal_kva(load: Load, minute: Int) -> F64 { F64(load) * (40.0 + F64(minute % 170) / 10.0) }
pub fn air_at(minute: Int) -> F64 { 15.0 + F64(minute) / 20.0 }

// Few drawn studies would have no timer at all, so a test can ask for that.
pub fn Drawn.study(self, allows_timers: Bool = true) -> Study {
  look_ahead = 1 + 5 * @look_ahead
  drawn_feeders = @feeders.filter_map(it => it)
  feeders = List.filled_by(drawn_feeders.size, i => drawn_feeders[i].feeder("F{i}", allows_timers))
  last_end =
    feeders.flat_map(feeder => feeder.schedule.outages.map(outage => outage.end)).max() else 0
  minutes = @tail.map(tail => last_end + 1 + 5 * tail) else 200
  usual_kva = feeders.sum(feeder => feeder.daily_kva[0])
  Study {
    ..samples.study_of([]),
    minutes,
    look_ahead,
    reconnection_gap: @reconnection_gap,
    transformer: @transformer.map(it => it.transformer()) else samples.transformer,
    limit: Limit {
      winding: 70.0 + 5.0 * F64(@limit),
      oil: @oil_limit.map(tens => 45.0 + 3.0 * F64(tens)),
    },
    overloads: @overloads.filter_map(it => it).map(it => {
      Overload { kva: usual_kva * (0.9 + 0.1 * F64(it.level)) + 1.0, minutes: 3 * it.minutes }
    }),
    air: List.filled_by(minutes + look_ahead, minute => air_at(minute)),
    feeders,
  }
}

fn DrawnFeeder.feeder(self, name: Str, allows_timers: Bool) -> Feeder {
  outages = @outages
    .filter_map(it => it)
    .map(it => Outage { start: 10 * it.start, end: 10 * it.start + 10 + 5 * it.length })
  Feeder {
    name,
    is_essential: @is_essential,
    has_timer: allows_timers and @has_timer,
    daily_kva: List.filled_by(1440, minute => normal_kva(@load, minute)),
    rebound_name: if @rebound is none { "homes" } else { "{name}'s" },
    rebound: @rebound.map(it => it.rebound()) else samples.homes,
    schedule: Schedule.of(outages),
  }
}
