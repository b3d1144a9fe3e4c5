// Study files for the tests that run the whole command. A test starts from `small()`, `example()`
// or `evening()`, and sets the fields that it's about.
//
// These records aren't the reader's own, so they can hold what it has to refuse, and a field that's
// renamed there fails the tests. A field that's none is left out of the file.
import json { Json }
import ./samples

pub data StudyJson {
  from: Text,
  until: Text,
  look_ahead_minutes: Int? = none,
  minutes_between_closings: F64? = none,
  transformer: TransformerJson,
  limit: LimitJson,
  air: List<ReadingJson>,
  rebounds: Map<Text, ReboundJson>,
  feeders: List<FeederJson>,
  outages: List<OutageJson>,
}

pub data TransformerJson {
  rated_kva: F64,
  oil_rise: F64,
  winding_rise: F64,
  loss_ratio: F64,
  oil_exponent: F64,
  winding_exponent: F64,
  oil_minutes: F64,
  winding_minutes: F64,
  k11: F64,
  k21: F64,
  k22: F64,
  paper: Text,
}

pub data LimitJson {
  winding_celsius: F64,
  oil_celsius: F64? = none,
  overloads: List<OverloadJson>? = none,
}

pub data OverloadJson { kva: F64, minutes: Int }
pub data ReadingJson { at: Text, celsius: F64 }
pub data ReboundJson { growth: List<GrowthJson>, decay_minutes: F64 }
pub data GrowthJson { outage_minutes: F64, peak_factor: F64, hold_minutes: F64 }

pub data FeederJson {
  name: Text,
  essential: Bool? = none,
  timer: json.Tree? = none,
  load_kva: List<F64>,
  rebound: Text,
}

pub data OutageJson { from: Text, until: Text, feeders: List<Text>? = none }

StudyJson is Json

pub fn StudyJson.file(self) -> Text { json.encode(self) }

fn read(file: Str) -> StudyJson {
  json.decode_strict<StudyJson>(file) catch e { panic("{e}") }
}

const example_file: Str = embed "../examples/winter-evening.json"

// test/small.json, whose feeders are Flats and Clinic.
pub fn small() -> StudyJson { read(samples.file) }

// examples/winter-evening.json.
pub fn example() -> StudyJson { read(example_file) }

// An evening at 15 °C, on a transformer like the example's but a tenth of its size. Both of its
// feeders are cut for two hours.
pub fn evening() -> StudyJson {
  StudyJson {
    from: "2027-07-14 16:00",
    until: "2027-07-14 23:00",
    look_ahead_minutes: 120,
    transformer: TransformerJson { ..example().transformer, rated_kva: 1000.0 },
    limit: limit(140.0),
    air: [reading("2027-07-14 16:00", 15.0), reading("2027-07-15 03:00", 15.0)],
    rebounds: homes(rebound(outage_minutes: 60.0)),
    feeders: [feeder("Flats", 400.0), essential(feeder("Clinic", 300.0))],
    outages: [outage("17:00", "19:00")],
  }
}

// Each overload limit is its kVA and its minutes.
pub fn limit(winding: F64, oil: F64? = none, overloads: [(F64, Int)] = []) -> LimitJson {
  listed = overloads.map(((kva, minutes)) => OverloadJson { kva, minutes })
  LimitJson {
    winding_celsius: winding,
    oil_celsius: oil,
    overloads: if listed.is_empty() { none } else { listed },
  }
}

pub fn reading(at: Str, celsius: F64) -> ReadingJson { ReadingJson { at, celsius } }

// A rebound with one point.
pub fn rebound(
  outage_minutes: F64,
  peak_factor: F64 = 2.0,
  hold_minutes: F64 = 10.0,
) -> ReboundJson {
  ReboundJson {
    growth: [GrowthJson { outage_minutes, peak_factor, hold_minutes }],
    decay_minutes: 10.0,
  }
}

// The rebounds of a study that has just this one, under the name that `feeder` uses.
pub fn homes(only: ReboundJson) -> Map<Text, ReboundJson> { Map.of_pairs([("homes", only)]) }

// An ordinary feeder, whose normal load is the same all day.
pub fn feeder(name: Str, kva: F64, rebound: Str = "homes") -> FeederJson {
  FeederJson { name, essential: false, load_kva: [kva], rebound }
}

pub fn essential(ordinary: FeederJson) -> FeederJson { FeederJson { ..ordinary, essential: true } }

pub fn timed(ordinary: FeederJson) -> FeederJson { FeederJson { ..ordinary, timer: :bool(true) } }

// An outage on 14 July 2027, which is the day of both `example()` and `evening()`. If it names no
// feeder, it cuts them all.
pub fn outage(from: Str, until: Str, feeders: List<Text> = []) -> OutageJson {
  OutageJson {
    from: "2027-07-14 {from}",
    until: "2027-07-14 {until}",
    feeders: if feeders.is_empty() { none } else { feeders },
  }
}
