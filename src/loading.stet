// What load a restoration put on the transformer, and which overload limits that broke.
import ./overload { Overload, are_runs, breaks, breaks_any, count_minute }
import ./peak { Peak }
import ./rounding { reaches }
import ./substation { Substation }

// A minute that breaks an overload limit, and the place in the study of the first that it breaks.
pub data Breach { minute: Size, limit: Size }

pub data Loading {
  kva: List<F64>,  // in each minute of the study
  peak: Peak,
  breaches: List<Breach>,  // in order of time
}

pub fn Loading.of(station: Substation) -> Loading {
  claim identical(result.kva, station.kva[..station.now])
  claim is_peak_of(result.peak, result.kva)
  claim are_breaches(result.breaches, station.study.overloads, station.kva, station.now)

  Loading {
    kva: station.kva[..station.now],
    peak: load_peak(station.kva[..station.now]),
    breaches: breaches(station.study.overloads, station.kva, station.now),
  }
}

// No load is higher, and its minute is the first to have it.
spec fn is_peak_of(it: Peak, loads: [F64]) -> Bool {
  it.minute < loads.size
    and any kva in loads { identical(kva, it.value) }
    and every kva in loads { not (kva > it.value) }
    and (identical(loads[it.minute], it.value) or reaches(loads[it.minute], it.value))
    and every minute in 0..it.minute { not reaches(loads[minute], it.value) }
}

fn load_peak(loads: [F64]) -> Peak {
  claim is_peak_of(result, loads)

  // The same loads, added in another order, may have come to a hair less in an earlier minute.
  highest = Peak.of(loads)
  earlier = loads[..highest.minute].find_where(kva => reaches(kva, highest.value))
  Peak { value: highest.value, minute: earlier else highest.minute }
}

// These are all of the minutes before `end` that break a limit, each once and in order.
spec fn are_breaches(all: [Breach], limits: [Overload], kva: [F64], end: Int) -> Bool {
  all.size == range_list(0, end).count(minute => breaks_any(limits, kva, minute))
    and every i in 1..all.size { all[i - 1].minute < all[i].minute }
    and every it in all { it.minute < end and is_first_broken(it, limits, kva) }
    and every minute in 0..(all.first()?.minute else end) { not breaks_any(limits, kva, minute) }
}

spec fn is_first_broken(it: Breach, limits: [Overload], kva: [F64]) -> Bool {
  it.limit < limits.size
    and breaks(limits[it.limit], kva, it.minute)
    and every earlier in 0..it.limit { not breaks(limits[earlier], kva, it.minute) }
}

fn breaches(limits: [Overload], kva: [F64], end: Size) -> List<Breach> {
  require end <= kva.size

  claim are_breaches(result, limits, kva, end)

  var runs = List.filled(limits.size, Size(0)), all = List<Breach>()
  for minute in 0..end {
    invariant are_runs(runs, limits, kva, minute)
    invariant are_breaches(all, limits, kva, minute)

    if count_minute(edit runs, limits, kva[minute]) is some(limit) {
      all.push(Breach { minute, limit })
    }
  }

  all
}
