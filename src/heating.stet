// How hot a restoration made the transformer, and how much that aged it.
import ./peak { Peak }
import ./study { Study }
import ./substation { Substation, heat_at }
import ./thermal { Heat }

pub data Heating {
  heats: List<Heat>,  // at each time from the study's start to its end, inclusive
  winding_peak: Peak,
  oil_peak: Peak,
  life_used_minutes: F64,
  overheated_at: List<Size>,  // the times at which the transformer wasn't under its limit
}

// A temperature or the aging was too large to hold, which no real transformer comes near.
pub data Overflow {}

pub fn Heating.of(station: Substation) -> Heating {
  // Only an overflow is refused.
  claim succeeds
    == (life_used_by(station.study, station.kva, station.now).is_finite()
      and every time in 0..=station.now {
        heat_at(station.study, station.kva, time).winding().is_finite()
      })

  // There's a heat for each time, and it follows from the timetable's loads.
  claim if succeeds {
    result.heats.size == station.now + 1 and every time, heat in result.heats {
      identical(heat, heat_at(station.study, station.kva, time))
    }
  }

  // The peaks are never passed, and are reached at the times that they give.
  claim if succeeds {
    every time in 0..=station.now {
      heat = heat_at(station.study, station.kva, time)
      not (heat.winding() > result.winding_peak.value or heat.oil > result.oil_peak.value)
    }
  }

  claim if succeeds {
    winding = heat_at(station.study, station.kva, result.winding_peak.minute).winding()
    oil = heat_at(station.study, station.kva, result.oil_peak.minute).oil
    identical(result.winding_peak.value, winding) and identical(result.oil_peak.value, oil)
  }

  // The life used is the sum of each minute's aging.
  claim if succeeds {
    identical(result.life_used_minutes, life_used_by(station.study, station.kva, station.now))
  }

  // Every time that isn't under the limit is found, and no other.
  claim if succeeds {
    every time in 0..=station.now {
      result.overheated_at.has(time)
        == not station.study.limit.allows(heat_at(station.study, station.kva, time))
    }
  }

  study = station.study
  heats = station.history()
  proof life_adds_up(study, station.kva, heats)
  life_used_minutes = life_used(study, heats)
  if not (life_used_minutes.is_finite() and heats.all(heat => heat.winding().is_finite())) {
    fail Overflow {}
  }

  Heating {
    heats,
    winding_peak: Peak.of(heats.map(heat => heat.winding())),
    oil_peak: Peak.of(heats.map(heat => heat.oil)),
    life_used_minutes,
    overheated_at: overheated_at(study, heats),
  }
}

// A minute is at or over the limit by the temperature that it ends with, and none ends at time 0.
pub fn Heating.hot_minutes(self) -> Int { @overheated_at.count(time => time > 0) }

// Each minute ages the study's paper at the temperature that it ends with, as in IEC 60076-7.
spec fn life_used_by(study: Study, kva: [F64], time: Int) -> F64 {
  if time <= 0 { return 0.0 }
  rate = study.transformer.paper.aging_rate(heat_at(study, kva, time).winding())
  life_used_by(study, kva, time - 1) + rate
}

fn life_used(study: Study, heats: [Heat]) -> F64 {
  heats[1..].sum(heat => study.transformer.paper.aging_rate(heat.winding()))
}

// Without this, the search for the induction takes about ten seconds.
proof fn life_adds_up(study: Study, kva: [F64], heats: [Heat]) {
  require heats.size > 0, every time, heat in heats { identical(heat, heat_at(study, kva, time)) }
  claim identical(life_used(study, heats), life_used_by(study, kva, heats.size - 1))

  if heats.size > 1 { life_adds_up(study, kva, heats[..heats.size - 1]) }
}

fn overheated_at(study: Study, heats: [Heat]) -> List<Size> {
  claim every time in 0..heats.size { result.has(time) == not study.limit.allows(heats[time]) }
  claim result.is_empty() == every heat in heats { study.limit.allows(heat) }

  var times = List<Size>()
  for minute, heat in heats {
    if not study.limit.allows(heat) { times.push(minute) }
  }

  times
}
