// What a restoration did to the transformer and to the customers.
import ./downtime { Downtime, Interruption }
import ./heating { Heating }
import ./loading { Loading }
import ./overload { breaks_any }
import ./short_rebound { ShortRebound, are_all_short_rebounds, short_rebounds }
import ./study { Study }
import ./substation { Substation, heat_at }
import ./timetable { is_on }

pub data Outcome {
  // A warning comes from one of these.
  heating: Heating,
  loading: Loading,
  downtime: Downtime,

  // Each of these brings a note.
  looked_ahead_to_a_cut: Bool,  // so the timetable counts on that cut being on time
  ends_too_soon: Bool,          // to show all that its closings do
  short_rebounds: List<ShortRebound>,
}

pub fn Outcome.of(station: Substation) -> Outcome {
  // No timer is still to close.
  proved require every it in station.closings { it.on_at <= station.now }

  // Only the heating can fail. What's promised of each part is on the function that makes it.
  claim succeeds == (Heating.of(station) succeeds)
  claim if succeeds {
    Heating.of(station) returns heating
      and identical(result.heating, heating)
      and identical(result.loading, Loading.of(station))
      and identical(result.downtime, Downtime.of(station))
  }

  claim if succeeds { are_all_short_rebounds(result.short_rebounds, station) }

  // Together, the parts say whether all was well.
  claim if succeeds and station.now == station.study.minutes {
    result.is_sound() == is_safe_and_restored(station)
  }

  heating = Heating.of(station)
  downtime = Downtime.of(station)
  looked_ahead_to_a_cut = has_cut_in_look_ahead(station.study, downtime.interruptions)
  Outcome {
    heating,
    loading: Loading.of(station),
    downtime,
    looked_ahead_to_a_cut,
    ends_too_soon: station.is_recovering(),
    short_rebounds: short_rebounds(station),
  }
}

// True if the transformer keeps to all of its limits, and every feeder is back by the end.
pub fn Outcome.is_sound(self) -> Bool {
  @heating.overheated_at.is_empty()
    and @loading.breaches.is_empty()
    and @downtime.still_off().is_empty()
}

// In the study, the temperature limit is never reached and no overload limit is broken. Every
// feeder is on in its last minute.
pub spec fn is_safe_and_restored(station: Substation) -> Bool {
  study = station.study
  every time in 0..=study.minutes { study.limit.allows(heat_at(study, station.kva, time)) }
    and every minute in 0..study.minutes { not breaks_any(study.overloads, station.kva, minute) }
    and every feeder in 0..study.feeders.size {
      is_on(study, station.closings, feeder, study.minutes - 1)
    }
}

// True if a feeder is cut within the look-ahead of some reconnection. A timer has no look-ahead.
fn has_cut_in_look_ahead(study: Study, interruptions: [Interruption]) -> Bool {
  cuts = interruptions.map(it => it.off_at).sorted()
  interruptions.any(it => {
    not it.by_timer
      and it.on_at is some(on_at)
      and cuts.get(cuts.partition_point(cut => cut < on_at)) is some(next_cut)
      and next_cut < on_at + study.look_ahead
  })
}
