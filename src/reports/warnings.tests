// Whole reports with warnings: of heat, of overload and of a feeder that's left off.
import server/scenarios
import ../main { check_report }
import ../study_json {
  FeederJson, StudyJson, TransformerJson, essential, evening, example, feeder, homes, limit, outage,
  reading, rebound, timed,
}

// At the rated load, the winding is at 42 + 52 + 26 = 120 °C.
test "a winding that's exactly at its limit is warned of" with scenarios {
  study = StudyJson {
    ..example(),
    transformer: TransformerJson { ..example().transformer, k21: 1.45 },
    limit: limit(120.0),
    air: [reading("2027-07-14 12:00", 42.0), reading("2027-07-15 08:00", 42.0)],
    feeders: [feeder("A", 10000.0)],
    outages: [],
  }

  report = """
    Switching timetable
    No outage is scheduled.

    Extra outage
    Feeder  Essential  Extra minutes  For load  For heat  For switching
    A       no                     0         0         0              0

    Heat and aging
                                      This timetable       All at once
    Peak winding °C                            120.0             120.0
      reached at                    2027-07-14 12:00  2027-07-14 12:00
    Peak oil °C                                 94.0              94.0
      reached at                    2027-07-14 12:00  2027-07-14 12:00
    Minutes at or over the limit                 960               960
    Insulation life used, hours               203.19            203.19
    Peak load kVA                              10000             10000
      reached at                    2027-07-14 12:00  2027-07-14 12:00
    Minutes past an overload limit                 0                 0

    WARNING: this timetable first reaches the limit (winding 120 °C) at 2027-07-14 12:00.
    That's outside every look-ahead, and comes from feeders that are already on.

    """
  check_report(study, 1, report)
}

// At the rated load, the oil is at 20.4 + 52.3 = 72.7 °C.
test "oil that's exactly at its limit is warned of" with scenarios {
  study = StudyJson {
    ..example(),
    transformer: TransformerJson { ..example().transformer, oil_rise: 52.3 },
    limit: limit(120.0, oil: 72.7),
    air: [reading("2027-07-14 12:00", 20.4), reading("2027-07-15 08:00", 20.4)],
    feeders: [feeder("A", 10000.0)],
    outages: [],
  }

  report = """
    Switching timetable
    No outage is scheduled.

    Extra outage
    Feeder  Essential  Extra minutes  For load  For heat  For switching
    A       no                     0         0         0              0

    Heat and aging
                                      This timetable       All at once
    Peak winding °C                             98.7              98.7
      reached at                    2027-07-14 12:00  2027-07-14 12:00
    Peak oil °C                                 72.7              72.7
      reached at                    2027-07-14 12:00  2027-07-14 12:00
    Minutes at or over the limit                 960               960
    Insulation life used, hours                17.35             17.35
    Peak load kVA                              10000             10000
      reached at                    2027-07-14 12:00  2027-07-14 12:00
    Minutes past an overload limit                 0                 0

    WARNING: this timetable first reaches the limit (winding 120 °C, oil 72.7 °C) at 2027-07-14 12:00.
    That's outside every look-ahead, and comes from feeders that are already on.

    """
  check_report(study, 1, report)
}

test "heat at the study's very start is warned of, but counts as no minute" with scenarios {
  study = StudyJson {
    ..evening(),
    limit: limit(92.5),
    rebounds: homes(rebound(outage_minutes: 240.0, peak_factor: 1.0, hold_minutes: 0.0)),
    feeders: [feeder("Café Row", 400.0), feeder("Works", 600.0)],
    outages: [outage("16:00", "20:00", ["Works"])],
  }

  report = """
    Switching timetable
    Time              Switch  Feeder  Load kVA  Oil °C  Winding °C  Minutes off  Extra minutes
    2027-07-14 16:00  off     Works        400    67.0        93.0
    2027-07-14 20:00  on      Works       1000    37.1        43.2          240              0

    Extra outage
    Feeder    Essential  Extra minutes  For load  For heat  For switching
    Café Row  no                     0         0         0              0
    Works     no                     0         0         0              0

    Heat and aging
                                      This timetable       All at once
    Peak winding °C                             93.0              93.0
      reached at                    2027-07-14 16:00  2027-07-14 16:00
    Peak oil °C                                 67.0              67.0
      reached at                    2027-07-14 16:00  2027-07-14 16:00
    Minutes at or over the limit                   0                 0
    Insulation life used, hours                 0.79              0.79
    Peak load kVA                               1000              1000
      reached at                    2027-07-14 20:00  2027-07-14 20:00
    Minutes past an overload limit                 0                 0

    WARNING: this timetable first reaches the limit (winding 92.5 °C) at 2027-07-14 16:00.
    That's outside every look-ahead, and comes from feeders that are already on.

    """
  check_report(study, 1, report)
}

test "an overload that no reconnection caused is warned of" with scenarios {
  works = FeederJson {
    ..feeder("Works", 0.0),
    load_kva: [0.0, 0.0, 0.0, 0.0, 0.0, 0.0, 0.0, 1000.0],
  }

  study = StudyJson {
    ..evening(),
    look_ahead_minutes: 30,
    limit: limit(140.0, overloads: [(903.0, 10), (958.0, 0)]),
    feeders: [works, feeder("Farms", 500.0)],
    outages: [outage("17:00", "18:00", ["Farms"])],
  }

  report = """
    Switching timetable
    Time              Switch  Feeder  Load kVA  Oil °C  Winding °C  Minutes off  Extra minutes
    2027-07-14 17:00  off     Farms          0    37.8        48.3

    Extra outage
    Feeder  Essential  Extra minutes  For load  For heat  For switching
    Works   no                     0         0         0              0
    Farms   no                   300       300         0              0

    Heat and aging
                                      This timetable       All at once
    Peak winding °C                             78.8             129.3
      reached at                    2027-07-14 21:17  2027-07-14 21:20
    Peak oil °C                                 49.0              80.5
      reached at                    2027-07-14 21:51  2027-07-14 21:58
    Minutes at or over the limit                   0                 0
    Insulation life used, hours                 0.13             37.23
    Peak load kVA                               1000              1500
      reached at                    2027-07-14 21:00  2027-07-14 21:00
    Minutes past an overload limit                25               220

    This timetable stays under the limit (winding 140 °C).
    WARNING: this timetable first breaks an overload limit (903 kVA, 10 min) at 2027-07-14 20:53.
    WARNING: Farms is still off when the study ends, at 2027-07-14 23:00.

    """
  check_report(study, 1, report)
}

test "a feeder that only fits just before its next cut is left off after that" with scenarios {
  study = StudyJson {
    ..evening(),
    limit: limit(84.0),
    feeders: [feeder("Flats", 80.0), essential(feeder("Pumps", 820.0))],
    outages: [outage("16:00", "18:00"), outage("19:00", "19:30", ["Pumps"])],
  }

  report = """
    Switching timetable
    Time              Switch  Feeder  Load kVA  Oil °C  Winding °C  Minutes off  Extra minutes
    2027-07-14 16:00  off     Flats          0    60.1        82.7
    2027-07-14 16:00  off     Pumps          0    60.1        82.7
    2027-07-14 18:00  on      Flats        160    36.8        29.7          120              0
    2027-07-14 18:48  on      Pumps       1721    33.1        30.2          168             48
    2027-07-14 19:00  off     Pumps         80    43.4        81.6

    Extra outage
    Feeder  Essential  Extra minutes  For load  For heat  For switching
    Flats   no                     0         0         0              0
    Pumps   yes                  258         0       258              0

    Heat and aging
                                      This timetable       All at once
    Peak winding °C                             82.7              98.9
      reached at                    2027-07-14 16:00  2027-07-14 18:25
    Peak oil °C                                 60.1              60.1
      reached at                    2027-07-14 16:00  2027-07-14 16:00
    Minutes at or over the limit                   0                50
    Insulation life used, hours                 0.03              1.18
    Peak load kVA                               1721              1800
      reached at                    2027-07-14 18:48  2027-07-14 18:00
    Minutes past an overload limit                 0                 0

    This timetable stays under the limit (winding 84 °C).
    WARNING: Pumps is still off when the study ends, at 2027-07-14 23:00.
    A look-ahead counted on a later cut. If a cut is late or canceled, plan again.
    The surge may be too low: rebound "homes" ends at 60 minutes, but is used for 168.

    """
  check_report(study, 1, report)
}

test "timers that break the limits are warned of" with scenarios {
  study = StudyJson {
    ..evening(),
    limit: limit(72.0, overloads: [(1300.0, 5)]),
    feeders: [timed(feeder("Flats", 400.0)), timed(essential(feeder("Clinic", 300.0)))],
  }

  report = """
    Switching timetable
    Time              Switch  Feeder  Load kVA  Oil °C  Winding °C  Minutes off  Extra minutes
    2027-07-14 17:00  off     Flats          0    47.8        64.1
    2027-07-14 17:00  off     Clinic         0    47.8        64.1
    2027-07-14 19:00  timer   Flats       1400    32.9        27.8          120              0
    2027-07-14 19:00  timer   Clinic      1400    32.9        27.8          120              0

    Extra outage
    Feeder  Essential  Extra minutes  For load  For heat  For switching
    Flats   no                     0         0         0              0
    Clinic  yes                    0         0         0              0

    Heat and aging
                                      This timetable       All at once
    Peak winding °C                             76.6              76.6
      reached at                    2027-07-14 19:25  2027-07-14 19:25
    Peak oil °C                                 47.8              47.8
      reached at                    2027-07-14 16:00  2027-07-14 16:00
    Minutes at or over the limit                  30                30
    Insulation life used, hours                 0.14              0.14
    Peak load kVA                               1400              1400
      reached at                    2027-07-14 19:00  2027-07-14 19:00
    Minutes past an overload limit                 7                 7

    WARNING: this timetable first reaches the limit (winding 72 °C) at 2027-07-14 19:15.
    That follows a timer's closing at 2027-07-14 19:00.
    WARNING: this timetable first breaks an overload limit (1300 kVA, 5 min) at 2027-07-14 19:05.
    That follows a timer's closing at 2027-07-14 19:00.
    The surge may be too low: rebound "homes" ends at 60 minutes, but is used for 120.

    """
  check_report(study, 1, report)
}

test "an overload names the timers that closed in its own minute" with scenarios {
  on_timers: List<Text> = ["Extension 4", "Hillside", "Station Road", "Market"]
  study = StudyJson {
    ..example(),
    limit: limit(120.0, oil: 105.0, overloads: [(15_000.0, 0)]),
    feeders: example().feeders.map(it => if on_timers.has(it.name) { timed(it) } else { it }),
    outages: [
      outage("16:00", "18:30", on_timers),
      outage("14:00", "15:00", ["Hospital"]),
      outage("18:00", "22:00", ["Hospital"]),
    ],
  }

  report = """
    Switching timetable
    Time              Switch  Feeder        Load kVA  Oil °C  Winding °C  Minutes off  Extra minutes
    2027-07-14 14:00  off     Hospital          6266    51.4        68.4
    2027-07-14 16:00  off     Extension 4        700    50.8        68.2
    2027-07-14 16:00  off     Hillside           700    50.8        68.2
    2027-07-14 16:00  off     Station Road       700    50.8        68.2
    2027-07-14 16:00  off     Market             700    50.8        68.2
    2027-07-14 18:30  timer   Extension 4      17058    32.5        29.8          150              0
    2027-07-14 18:30  timer   Hillside         17058    32.5        29.8          150              0
    2027-07-14 18:30  timer   Station Road     17058    32.5        29.8          150              0
    2027-07-14 18:30  timer   Market           17058    32.5        29.8          150              0
    2027-07-14 22:00  on      Hospital          7102    48.1        58.9          480            180

    Extra outage
    Feeder        Essential  Extra minutes  For load  For heat  For switching
    Extension 4   no                     0         0         0              0
    Hillside      no                     0         0         0              0
    Station Road  no                     0         0         0              0
    Market        no                     0         0         0              0
    Hospital      yes                  180       180         0              0
    Water pumps   yes                    0         0         0              0

    Heat and aging
                                      This timetable       All at once
    Peak winding °C                            116.1             116.3
      reached at                    2027-07-14 19:07  2027-07-14 19:07
    Peak oil °C                                 60.6              61.2
      reached at                    2027-07-14 19:39  2027-07-14 19:38
    Minutes at or over the limit                   0                 0
    Insulation life used, hours                 4.51              4.59
    Peak load kVA                              17058             17058
      reached at                    2027-07-14 18:30  2027-07-14 18:30
    Minutes past an overload limit                28                28

    This timetable stays under the limit (winding 120 °C, oil 105 °C).
    WARNING: this timetable first breaks an overload limit (15000 kVA, 0 min) at 2027-07-14 18:30.
    That follows a timer's closing at 2027-07-14 18:30.
    The surge may be too low: rebound "business" ends at 120 minutes, but is used for 480.

    """
  check_report(study, 1, report)
}

test "a warning names no timer if a reconnection came after it" with scenarios {
  study = StudyJson {
    ..evening(),
    look_ahead_minutes: 1,
    limit: limit(72.0, overloads: [(1300.0, 5)]),
    rebounds: homes(rebound(outage_minutes: 61.0)),
    feeders: [timed(feeder("Flats", 400.0)), essential(feeder("Clinic", 300.0))],
    outages: [outage("17:00", "18:00", ["Flats"]), outage("17:00", "18:01", ["Clinic"])],
  }

  report = """
    Switching timetable
    Time              Switch  Feeder  Load kVA  Oil °C  Winding °C  Minutes off  Extra minutes
    2027-07-14 17:00  off     Flats          0    47.8        64.1
    2027-07-14 17:00  off     Clinic         0    47.8        64.1
    2027-07-14 18:00  timer   Flats        793    38.3        30.7           60              0
    2027-07-14 18:01  on      Clinic      1393    38.4        32.5           61              0

    Extra outage
    Feeder  Essential  Extra minutes  For load  For heat  For switching
    Flats   no                     0         0         0              0
    Clinic  yes                    0         0         0              0

    Heat and aging
                                      This timetable       All at once
    Peak winding °C                             77.5              77.5
      reached at                    2027-07-14 18:25  2027-07-14 18:25
    Peak oil °C                                 48.2              48.2
      reached at                    2027-07-14 18:56  2027-07-14 18:56
    Minutes at or over the limit                  33                33
    Insulation life used, hours                 0.17              0.17
    Peak load kVA                               1393              1393
      reached at                    2027-07-14 18:01  2027-07-14 18:01
    Minutes past an overload limit                 6                 6

    WARNING: this timetable first reaches the limit (winding 72 °C) at 2027-07-14 18:15.
    That's outside every look-ahead, and comes from feeders that are already on.
    WARNING: this timetable first breaks an overload limit (1300 kVA, 5 min) at 2027-07-14 18:06.

    """
  check_report(study, 1, report)
}
