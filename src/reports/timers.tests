// Whole reports with feeders on timers.
import server/scenarios
import ../main { check_report }
import ../study_json { FeederJson, StudyJson, essential, evening, feeder, limit, outage, timed }

test "a timer goes ahead of an essential feeder, which waits for heat" with scenarios {
  clinic = FeederJson { ..essential(feeder("Clinic", 300.0)), timer: :bool(false) }
  study = StudyJson {
    ..evening(),
    limit: limit(72.0),
    feeders: [timed(feeder("Flats", 400.0)), clinic],
  }

  report = """
    Switching timetable
    Time              Switch  Feeder  Load kVA  Oil °C  Winding °C  Minutes off  Extra minutes
    2027-07-14 17:00  off     Flats          0    47.8        64.1
    2027-07-14 17:00  off     Clinic         0    47.8        64.1
    2027-07-14 19:00  timer   Flats        800    32.9        27.8          120              0
    2027-07-14 19:17  on      Clinic      1198    35.6        48.9          137             17

    Extra outage
    Feeder  Essential  Extra minutes  For load  For heat  For switching
    Flats   no                     0         0         0              0
    Clinic  yes                   17         0        17              0

    Heat and aging
                                      This timetable       All at once
    Peak winding °C                             71.8              76.6
      reached at                    2027-07-14 19:39  2027-07-14 19:25
    Peak oil °C                                 47.8              47.8
      reached at                    2027-07-14 16:00  2027-07-14 16:00
    Minutes at or over the limit                   0                30
    Insulation life used, hours                 0.11              0.14
    Peak load kVA                               1198              1400
      reached at                    2027-07-14 19:17  2027-07-14 19:00
    Minutes past an overload limit                 0                 0

    This timetable stays under the limit (winding 72 °C).
    The surge may be too low: rebound "homes" ends at 60 minutes, but is used for 137.

    """
  check_report(study, 0, report)
}

test "an essential feeder waits for a timer that isn't due yet" with scenarios {
  study = StudyJson {
    ..evening(),
    limit: limit(72.0),
    feeders: [essential(feeder("Clinic", 300.0)), timed(feeder("Flats", 400.0))],
    outages: [outage("17:00", "19:00", ["Clinic"]), outage("17:00", "19:05", ["Flats"])],
  }

  report = """
    Switching timetable
    Time              Switch  Feeder  Load kVA  Oil °C  Winding °C  Minutes off  Extra minutes
    2027-07-14 17:00  off     Clinic         0    47.8        64.1
    2027-07-14 17:00  off     Flats          0    47.8        64.1
    2027-07-14 19:05  timer   Flats        800    32.6        27.7          125              0
    2027-07-14 19:22  on      Clinic      1198    35.3        48.8          142             22

    Extra outage
    Feeder  Essential  Extra minutes  For load  For heat  For switching
    Clinic  yes                   22         0        22              0
    Flats   no                     0         0         0              0

    Heat and aging
                                      This timetable       All at once
    Peak winding °C                             71.8              75.4
      reached at                    2027-07-14 19:44  2027-07-14 19:28
    Peak oil °C                                 47.8              47.8
      reached at                    2027-07-14 16:00  2027-07-14 16:00
    Minutes at or over the limit                   0                26
    Insulation life used, hours                 0.11              0.13
    Peak load kVA                               1198              1400
      reached at                    2027-07-14 19:22  2027-07-14 19:05
    Minutes past an overload limit                 0                 0

    This timetable stays under the limit (winding 72 °C).
    The surge may be too low: rebound "homes" ends at 60 minutes, but is used for 142.

    """
  check_report(study, 0, report)
}

test "timers close after the cuts and before the reconnections, and outside the gap"
    with scenarios {
  study = StudyJson {
    ..evening(),
    minutes_between_closings: 5.0,
    feeders: [
      feeder("Shops", 100.0),
      timed(feeder("Flats", 80.0)),
      feeder("Farms", 60.0),
      timed(essential(feeder("Pumps", 40.0))),
      timed(feeder("Mill", 30.0)),
      feeder("Works", 20.0),
    ],
    outages: [
      outage("17:30", "19:00", ["Flats"]),
      outage("17:00", "19:00", ["Shops", "Farms", "Pumps"]),
      outage("17:00", "19:02", ["Mill"]),
      outage("19:00", "20:00", ["Works"]),
    ],
  }

  report = """
    Switching timetable
    Time              Switch  Feeder  Load kVA  Oil °C  Winding °C  Minutes off  Extra minutes
    2027-07-14 17:00  off     Shops        100    31.3        37.5
    2027-07-14 17:00  off     Farms        100    31.3        37.5
    2027-07-14 17:00  off     Pumps        100    31.3        37.5
    2027-07-14 17:00  off     Mill         100    31.3        37.5
    2027-07-14 17:30  off     Flats         20    30.1        29.9
    2027-07-14 19:00  off     Works        440    27.7        25.9
    2027-07-14 19:00  timer   Flats        440    27.7        25.9           90              0
    2027-07-14 19:00  timer   Pumps        440    27.7        25.9          120              0
    2027-07-14 19:00  on      Shops        440    27.7        25.9          120              0
    2027-07-14 19:02  timer   Mill         500    27.9        27.6          122              0
    2027-07-14 19:05  on      Farms        620    28.1        30.3          125              5
    2027-07-14 20:00  on      Works        352    30.4        38.4           60              0

    Extra outage
    Feeder  Essential  Extra minutes  For load  For heat  For switching
    Shops   no                     0         0         0              0
    Flats   no                     0         0         0              0
    Farms   no                     5         0         0              5
    Pumps   yes                    0         0         0              0
    Mill    no                     0         0         0              0
    Works   no                     0         0         0              0

    Heat and aging
                                      This timetable       All at once
    Peak winding °C                             41.2              41.5
      reached at                    2027-07-14 19:25  2027-07-14 19:24
    Peak oil °C                                 31.3              31.3
      reached at                    2027-07-14 16:00  2027-07-14 16:00
    Minutes at or over the limit                   0                 0
    Insulation life used, hours                 0.01              0.01
    Peak load kVA                                620               620
      reached at                    2027-07-14 19:05  2027-07-14 19:02
    Minutes past an overload limit                 0                 0

    This timetable stays under the limit (winding 140 °C).
    A look-ahead counted on a later cut. If a cut is late or canceled, plan again.
    The surge may be too low: rebound "homes" ends at 60 minutes, but is used for 125.

    """
  check_report(study, 0, report)
}

test "a timer's outages that touch or overlap are one, and its surge carries over" with scenarios {
  study = StudyJson {
    ..evening(),
    feeders: [timed(feeder("Flats", 400.0)), feeder("Shops", 100.0)],
    outages: [
      outage("16:30", "17:00", ["Flats"]),
      outage("17:00", "17:45", ["Flats"]),
      outage("17:30", "18:00", ["Flats"]),
      outage("18:05", "18:15", ["Flats"]),
    ],
  }

  report = """
    Switching timetable
    Time              Switch  Feeder  Load kVA  Oil °C  Winding °C  Minutes off  Extra minutes
    2027-07-14 16:30  off     Flats        100    37.8        48.3
    2027-07-14 18:00  timer   Flats        900    31.2        28.8           90              0
    2027-07-14 18:05  off     Flats        100    32.6        38.8
    2027-07-14 18:15  timer   Flats        900    32.0        34.9           10              0

    Extra outage
    Feeder  Essential  Extra minutes  For load  For heat  For switching
    Flats   no                     0         0         0              0
    Shops   no                     0         0         0              0

    Heat and aging
                                      This timetable       All at once
    Peak winding °C                             56.2              56.2
      reached at                    2027-07-14 18:38  2027-07-14 18:38
    Peak oil °C                                 37.8              37.8
      reached at                    2027-07-14 16:00  2027-07-14 16:00
    Minutes at or over the limit                   0                 0
    Insulation life used, hours                 0.02              0.02
    Peak load kVA                                900               900
      reached at                    2027-07-14 18:00  2027-07-14 18:00
    Minutes past an overload limit                 0                 0

    This timetable stays under the limit (winding 140 °C).
    The surge may be too low: rebound "homes" ends at 60 minutes, but is used for 100.

    """
  check_report(study, 0, report)
}

test "a timer closes in the study's last minute" with scenarios {
  study = StudyJson {
    ..evening(),
    feeders: [timed(feeder("Flats", 400.0)), essential(feeder("Clinic", 300.0))],
    outages: [outage("22:00", "22:59", ["Flats"])],
  }

  report = """
    Switching timetable
    Time              Switch  Feeder  Load kVA  Oil °C  Winding °C  Minutes off  Extra minutes
    2027-07-14 22:00  off     Flats        300    47.8        64.1
    2027-07-14 22:59  timer   Flats       1093    40.3        40.7           59              0

    Extra outage
    Feeder  Essential  Extra minutes  For load  For heat  For switching
    Flats   no                     0         0         0              0
    Clinic  yes                    0         0         0              0

    Heat and aging
                                      This timetable       All at once
    Peak winding °C                             64.1              64.1
      reached at                    2027-07-14 16:00  2027-07-14 16:00
    Peak oil °C                                 47.8              47.8
      reached at                    2027-07-14 16:00  2027-07-14 16:00
    Minutes at or over the limit                   0                 0
    Insulation life used, hours                 0.12              0.12
    Peak load kVA                               1093              1093
      reached at                    2027-07-14 22:59  2027-07-14 22:59
    Minutes past an overload limit                 0                 0

    This timetable stays under the limit (winding 140 °C).
    The study ends too soon, so the peaks and aging may miss some surge.

    """
  check_report(study, 0, report)
}
