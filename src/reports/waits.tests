// Whole reports in which a feeder waits: for heat, for load or for switching.
import server/scenarios
import ../main { check_report }
import ../study_json {
  FeederJson, StudyJson, TransformerJson, essential, evening, feeder, homes, limit, outage, reading,
  rebound,
}

test "with no gap and no overload limit, a wait is for heat" with scenarios {
  study = StudyJson { ..evening(), limit: limit(72.0) }

  report = """
    Switching timetable
    Time              Switch  Feeder  Load kVA  Oil °C  Winding °C  Minutes off  Extra minutes
    2027-07-14 17:00  off     Flats          0    47.8        64.1
    2027-07-14 17:00  off     Clinic         0    47.8        64.1
    2027-07-14 19:00  on      Clinic       600    32.9        27.8          120              0
    2027-07-14 19:18  on      Flats       1234    34.1        42.1          138             18

    Extra outage
    Feeder  Essential  Extra minutes  For load  For heat  For switching
    Flats   no                    18         0        18              0
    Clinic  yes                    0         0         0              0

    Heat and aging
                                      This timetable       All at once
    Peak winding °C                             71.9              76.6
      reached at                    2027-07-14 19:42  2027-07-14 19:25
    Peak oil °C                                 47.8              47.8
      reached at                    2027-07-14 16:00  2027-07-14 16:00
    Minutes at or over the limit                   0                30
    Insulation life used, hours                 0.11              0.14
    Peak load kVA                               1234              1400
      reached at                    2027-07-14 19:18  2027-07-14 19:00
    Minutes past an overload limit                 0                 0

    This timetable stays under the limit (winding 72 °C).
    The surge may be too low: rebound "homes" ends at 60 minutes, but is used for 138.

    """
  check_report(study, 0, report)
}

test "the oil's limit holds a feeder back, with the usual look-ahead and upgraded paper"
    with scenarios {
  flats = FeederJson {
    ..feeder("Flats", 0.0),
    load_kva: [300.0, 200.0, 350.0, 500.0, 450.0, 400.0],
  }

  study = StudyJson {
    ..evening(),
    until: "2027-07-15 02:00",
    look_ahead_minutes: none,
    transformer: TransformerJson { ..evening().transformer, paper: "upgraded" },
    limit: limit(140.0, oil: 58.0),
    air: [reading("2027-07-14 16:00", 12.0), reading("2027-07-15 08:00", 18.0)],
    rebounds: homes(rebound(outage_minutes: 120.0, peak_factor: 2.4, hold_minutes: 30.0)),
    feeders: [flats, feeder("Shops", 350.0)],
    outages: [outage("16:00", "18:00")],
  }

  report = """
    Switching timetable
    Time              Switch  Feeder  Load kVA  Oil °C  Winding °C  Minutes off  Extra minutes
    2027-07-14 16:00  off     Flats          0    50.7        70.1
    2027-07-14 16:00  off     Shops          0    50.7        70.1
    2027-07-14 18:00  on      Flats       1020    32.1        26.0          120              0
    2027-07-14 18:27  on      Shops       1846    39.7        68.1          147             27

    Extra outage
    Feeder  Essential  Extra minutes  For load  For heat  For switching
    Flats   no                     0         0         0              0
    Shops   no                    27         0        27              0

    Heat and aging
                                      This timetable       All at once
    Peak winding °C                            110.7             133.7
      reached at                    2027-07-14 18:58  2027-07-14 18:34
    Peak oil °C                                 57.8              63.6
      reached at                    2027-07-14 19:11  2027-07-14 18:47
    Minutes at or over the limit                   0                81
    Insulation life used, hours                 0.58              3.01
    Peak load kVA                               1846              1860
      reached at                    2027-07-14 18:27  2027-07-14 18:00
    Minutes past an overload limit                 0                 0

    This timetable stays under the limit (winding 140 °C, oil 58 °C).
    The surge may be too low: rebound "homes" ends at 120 minutes, but is used for 147.

    """
  check_report(study, 0, report)
}

test "a load that's exactly at a limit of no minutes breaks it" with scenarios {
  study = StudyJson { ..evening(), limit: limit(140.0, overloads: [(1400.0, 0)]) }

  report = """
    Switching timetable
    Time              Switch  Feeder  Load kVA  Oil °C  Winding °C  Minutes off  Extra minutes
    2027-07-14 17:00  off     Flats          0    47.8        64.1
    2027-07-14 17:00  off     Clinic         0    47.8        64.1
    2027-07-14 19:00  on      Clinic       600    32.9        27.8          120              0
    2027-07-14 19:11  on      Flats       1371    33.8        39.2          131             11

    Extra outage
    Feeder  Essential  Extra minutes  For load  For heat  For switching
    Flats   no                    11        11         0              0
    Clinic  yes                    0         0         0              0

    Heat and aging
                                      This timetable       All at once
    Peak winding °C                             73.6              76.6
      reached at                    2027-07-14 19:34  2027-07-14 19:25
    Peak oil °C                                 47.8              47.8
      reached at                    2027-07-14 16:00  2027-07-14 16:00
    Minutes at or over the limit                   0                 0
    Insulation life used, hours                 0.12              0.14
    Peak load kVA                               1371              1400
      reached at                    2027-07-14 19:11  2027-07-14 19:00
    Minutes past an overload limit                 0                11

    This timetable stays under the limit (winding 140 °C).
    This timetable keeps to its overload limits.
    The surge may be too low: rebound "homes" ends at 60 minutes, but is used for 131.

    """
  check_report(study, 0, report)
}

test "a run that began earlier holds a feeder back" with scenarios {
  study = StudyJson {
    ..evening(),
    limit: limit(140.0, overloads: [(1000.0, 11)]),
    feeders: [feeder("Flats", 500.0), feeder("Shops", 100.0)],
    outages: [outage("17:00", "19:00", ["Flats"]), outage("17:00", "19:05", ["Shops"])],
  }

  report = """
    Switching timetable
    Time              Switch  Feeder  Load kVA  Oil °C  Winding °C  Minutes off  Extra minutes
    2027-07-14 17:00  off     Flats          0    42.5        55.9
    2027-07-14 17:00  off     Shops          0    42.5        55.9
    2027-07-14 19:00  on      Flats       1000    31.2        27.0          120              0
    2027-07-14 19:12  on      Shops       1109    35.0        51.8          132              7

    Extra outage
    Feeder  Essential  Extra minutes  For load  For heat  For switching
    Flats   no                     0         0         0              0
    Shops   no                     7         7         0              0

    Heat and aging
                                      This timetable       All at once
    Peak winding °C                             64.7              65.9
      reached at                    2027-07-14 19:29  2027-07-14 19:26
    Peak oil °C                                 42.5              42.5
      reached at                    2027-07-14 16:00  2027-07-14 16:00
    Minutes at or over the limit                   0                 0
    Insulation life used, hours                 0.05              0.05
    Peak load kVA                               1109              1200
      reached at                    2027-07-14 19:12  2027-07-14 19:05
    Minutes past an overload limit                 0                 5

    This timetable stays under the limit (winding 140 °C).
    This timetable keeps to its overload limits.
    The surge may be too low: rebound "homes" ends at 60 minutes, but is used for 132.

    """
  check_report(study, 0, report)
}

test "a gap spaces the reconnections, but not the cuts" with scenarios {
  study = StudyJson {
    ..evening(),
    minutes_between_closings: 5.0,
    feeders: [
      feeder("Flats", 200.0),
      feeder("Shops", 150.0),
      feeder("Farms", 100.0),
      essential(feeder("Clinic", 120.0)),
      feeder("Works", 50.0),
    ],
    outages: [
      outage("17:30", "19:00", ["Flats"]),
      outage("17:00", "19:00", ["Shops", "Farms"]),
      outage("17:00", "19:02", ["Clinic"]),
      outage("19:03", "20:03", ["Works"]),
    ],
  }

  report = """
    Switching timetable
    Time              Switch  Feeder  Load kVA  Oil °C  Winding °C  Minutes off  Extra minutes
    2027-07-14 17:00  off     Shops        250    43.5        57.5
    2027-07-14 17:00  off     Farms        250    43.5        57.5
    2027-07-14 17:00  off     Clinic       250    43.5        57.5
    2027-07-14 17:30  off     Flats         50    39.9        41.2
    2027-07-14 19:00  on      Shops        350    31.9        27.9          120              0
    2027-07-14 19:03  off     Works        300    31.9        29.6
    2027-07-14 19:05  on      Clinic       540    31.9        30.3          125              3
    2027-07-14 19:10  on      Farms        740    32.3        34.7          130             10
    2027-07-14 19:15  on      Flats       1080    33.0        40.6          105             15
    2027-07-14 20:03  on      Works        677    38.9        57.1           60              0

    Extra outage
    Feeder  Essential  Extra minutes  For load  For heat  For switching
    Flats   no                    15         0         0             15
    Shops   no                     0         0         0              0
    Farms   no                    10         0         0             10
    Clinic  yes                    3         0         0              3
    Works   no                     0         0         0              0

    Heat and aging
                                      This timetable       All at once
    Peak winding °C                             61.1              63.9
      reached at                    2027-07-14 19:36  2027-07-14 19:24
    Peak oil °C                                 43.5              43.5
      reached at                    2027-07-14 16:00  2027-07-14 16:00
    Minutes at or over the limit                   0                 0
    Insulation life used, hours                 0.05              0.05
    Peak load kVA                               1080              1190
      reached at                    2027-07-14 19:15  2027-07-14 19:02
    Minutes past an overload limit                 0                 0

    This timetable stays under the limit (winding 140 °C).
    A look-ahead counted on a later cut. If a cut is late or canceled, plan again.
    The surge may be too low: rebound "homes" ends at 60 minutes, but is used for 130.

    """
  check_report(study, 0, report)
}

test "a feeder that's still waiting at its next outage has been off since the first"
    with scenarios {
  study = StudyJson {
    ..evening(),
    minutes_between_closings: 10.0,
    rebounds: homes(rebound(outage_minutes: 240.0)),
    feeders: [feeder("Shops", 100.0), feeder("Flats", 200.0), feeder("Mill", 150.0)],
    outages: [
      outage("17:00", "18:00", ["Flats", "Mill"]),
      outage("18:05", "19:00", ["Mill"]),
      outage("17:30", "19:00", ["Shops"]),
    ],
  }

  report = """
    Switching timetable
    Time              Switch  Feeder  Load kVA  Oil °C  Winding °C  Minutes off  Extra minutes
    2027-07-14 17:00  off     Flats        100    35.7        44.9
    2027-07-14 17:00  off     Mill         100    35.7        44.9
    2027-07-14 17:30  off     Shops          0    33.4        32.3
    2027-07-14 18:00  on      Flats        250    31.5        27.4           60              0
    2027-07-14 19:00  on      Mill         425    30.1        31.8          120              5
    2027-07-14 19:10  on      Shops        537    30.5        35.9          100             10

    Extra outage
    Feeder  Essential  Extra minutes  For load  For heat  For switching
    Shops   no                    10         0         0             10
    Flats   no                     0         0         0              0
    Mill    no                     5         0         0              5

    Heat and aging
                                      This timetable       All at once
    Peak winding °C                             44.9              44.9
      reached at                    2027-07-14 16:00  2027-07-14 16:00
    Peak oil °C                                 35.7              35.7
      reached at                    2027-07-14 16:00  2027-07-14 16:00
    Minutes at or over the limit                   0                 0
    Insulation life used, hours                 0.01              0.01
    Peak load kVA                                537               551
      reached at                    2027-07-14 19:10  2027-07-14 19:00
    Minutes past an overload limit                 0                 0

    This timetable stays under the limit (winding 140 °C).

    """
  check_report(study, 0, report)
}

test "one feeder waits for load, for heat and for switching" with scenarios {
  study = StudyJson {
    ..evening(),
    minutes_between_closings: 3.0,
    limit: limit(104.0, overloads: [(1500.0, 15), (1800.0, 0)]),
    feeders: [
      feeder("Flats", 410.0),
      feeder("Hillside", 330.0),
      feeder("Shops", 170.0),
      essential(feeder("Clinic", 130.0)),
    ],
  }

  report = """
    Switching timetable
    Time              Switch  Feeder    Load kVA  Oil °C  Winding °C  Minutes off  Extra minutes
    2027-07-14 17:00  off     Flats            0    69.8        97.2
    2027-07-14 17:00  off     Hillside         0    69.8        97.2
    2027-07-14 17:00  off     Shops            0    69.8        97.2
    2027-07-14 17:00  off     Clinic           0    69.8        97.2
    2027-07-14 19:00  on      Clinic         260    39.9        31.3          120              0
    2027-07-14 19:03  on      Flats         1080    39.6        32.4          123              3
    2027-07-14 19:06  on      Hillside      1740    40.6        40.6          126              6
    2027-07-14 19:33  on      Shops         1338    53.9        94.9          153             33

    Extra outage
    Feeder    Essential  Extra minutes  For load  For heat  For switching
    Flats     no                     3         0         0              3
    Hillside  no                     6         0         0              6
    Shops     no                    33        13        14              6
    Clinic    yes                    0         0         0              0

    Heat and aging
                                      This timetable       All at once
    Peak winding °C                            103.9             115.9
      reached at                    2027-07-14 19:50  2027-07-14 19:25
    Peak oil °C                                 69.8              69.8
      reached at                    2027-07-14 16:00  2027-07-14 16:00
    Minutes at or over the limit                   0                44
    Insulation life used, hours                 4.67              7.74
    Peak load kVA                               1740              2080
      reached at                    2027-07-14 19:06  2027-07-14 19:00
    Minutes past an overload limit                 0                18

    This timetable stays under the limit (winding 104 °C).
    This timetable keeps to its overload limits.
    The surge may be too low: rebound "homes" ends at 60 minutes, but is used for 153.

    """
  check_report(study, 0, report)
}
