// These tests run the real main on a simulated machine.
import server/scenarios { CommandResult, run_command, start_command }
import ./samples
import ./study_json {
  FeederJson, OutageJson, StudyJson, TransformerJson, essential, evening, example, feeder, homes,
  limit, outage, reading, rebound, small, timed,
}

fn with_tool(scene: fn()) {
  scenarios.run(main, autostart: false, files: [("study.json", samples.file)], scene)
}

fn run_study(study: StudyJson) -> CommandResult { run_command("", input: study.file()) }

fn refused(message: Str) -> CommandResult {
  CommandResult { exit_code: 2, stderr: "restoration-heat: {message}\n" }
}

// Checks the exit code and the whole report, and that nothing else is printed.
fn check_report(study: StudyJson, exit_code: u8, stdout: Str) {
  with_tool(() => {
    expect run_study(study) == CommandResult { exit_code, stdout }
  })
}

// Checks that the study gets no report, and a message that has these words.
fn check_refusal(study: StudyJson, words: Str) {
  with_tool(() => {
    result = run_study(study)
    expect result.exit_code == 2 and result.stdout == ""
    expect result.stderr.contains(words)
  })
}

test "a file and standard input give the same report" with scenarios {
  with_tool(() => {
    result = run_command("study.json")
    expect result.exit_code == 0 and result.stderr == ""
    expect result.stdout.contains("This timetable stays under the limit (winding 120 °C).\n")
    expect run_command("", input: samples.file) == result
  })
}

test "the comparison shows the overheating that the timetable avoids" with scenarios {
  with_tool(() => {
    rows = run_command("study.json").stdout.lines().map(line => line.words().list().join(" "))
    expect rows.has("Peak winding °C 119.0 154.7") and rows.has("Minutes at or over the limit 0 42")
  })
}

test "a feeder that's left off exits with 1" with scenarios {
  var study = small()
  study.feeders[1].load_kva = [900.0]
  with_tool(() => {
    result = run_study(study)
    expect result.exit_code == 1 and result.stdout.contains("WARNING: Clinic is still off")
  })
}

test "overheating exits with 1" with scenarios {
  var study = small()
  study.feeders[0].load_kva = [400.0, 100.0, 300.0, 1200.0]
  with_tool(() => {
    result = run_study(study)
    expect result.exit_code == 1 and result.stdout.contains("WARNING: this timetable first reaches")
  })
}

// Clinic is on for the 420 minutes from 21:00 to the end, which is past the last look-ahead.
test "breaking an overload limit exits with 1, though all else is well" with scenarios {
  (minutes, exit_code, verdict) = each(
    (420, 0, "This timetable keeps to its overload limits."),
    (
      419,
      1,
      "WARNING: this timetable first breaks an overload limit (1 kVA, 419 min) at 2027-01-08 03:59.",
    ),
  )
  study = StudyJson {
    ..small(),
    until: "2027-01-08 04:00",
    limit: limit(120.0, overloads: [(1.0, minutes)]),
    air: [reading("2027-01-07 17:00", 31.0), reading("2027-01-08 06:00", 20.0)],
  }

  with_tool(() => {
    result = run_study(study)
    expect result.exit_code == exit_code and result.stdout.count("WARNING") == exit_code
    expect result.stdout.contains("stays under the limit (winding 120 °C).\n{verdict}\n")
  })
}

test "a reader that goes away ends the tool with 141" with scenarios {
  with_tool(() => {
    process = start_command("study.json")
    process.close_output()
    expect process.wait_for_exit(1m) == 141
  })
}

test "bad input exits with 2, and prints no report" with scenarios {
  var unrated = small(), overloaded = small()
  unrated.transformer.rated_kva = -1.0
  overloaded.feeders[1].load_kva = [300_000.0]
  with_tool(() => {
    expect run_command("x") == refused(`"x": no such file or folder`)
    expect run_study(unrated) == refused(`"transformer.rated_kva": must be above 0`)
    expect run_study(overloaded)
      == refused("the temperatures are too high to work out; check the units")
    expect run_command("", input: "").exit_code == 2
    expect run_command("--nonsense").exit_code == 2
  })
}

test "a negative allowance is refused" with scenarios {
  study = StudyJson { ..evening(), limit: limit(140.0, overloads: [(1400.0, 0), (1200.0, -1)]) }
  check_refusal(study, "overloads[1].minutes")
}

test "a gap that isn't whole is refused" with scenarios {
  check_refusal(
    StudyJson { ..evening(), minutes_between_closings: 1.5 },
    "minutes_between_closings",
  )
}

test "a timer that isn't true or false is refused" with scenarios {
  var study = evening()
  study.feeders[1].timer = :text("yes")
  check_refusal(study, "feeders[1].timer")
}

test "a mistake in a rebound is refused by the rebound's name" with scenarios {
  var study = example()
  study.rebounds["business"].decay_minutes = 0.0
  with_tool(() => {
    expect run_study(study) == refused(`"rebounds.business.decay_minutes": must be above 0`)
  })
}

test "with no gap and no overload limit, a wait is for heat" with scenarios {
  study = StudyJson { ..evening(), limit: limit(72.0) }

  report = """
    Switching timetable
    Time              Switch  Feeder  Load kVA  Oil °C  Winding °C  Minutes off  Extra minutes
    2027-07-14 17:00  off     Flats          0    47.8        64.1
    2027-07-14 17:00  off     Clinic         0    47.8        64.1
    2027-07-14 19:00  on      Clinic       600    32.9        27.8          120              0
    2027-07-14 19:18  on      Flats       1234    34.1        42.1          138             18

    Extra outage
    Feeder  Essential  Extra minutes  For load  For heat  For switching
    Flats   no                    18         0        18              0
    Clinic  yes                    0         0         0              0

    Heat and aging
                                      This timetable       All at once
    Peak winding °C                             71.9              76.6
      reached at                    2027-07-14 19:42  2027-07-14 19:25
    Peak oil °C                                 47.8              47.8
      reached at                    2027-07-14 16:00  2027-07-14 16:00
    Minutes at or over the limit                   0                30
    Insulation life used, hours                 0.11              0.14
    Peak load kVA                               1234              1400
      reached at                    2027-07-14 19:18  2027-07-14 19:00
    Minutes past an overload limit                 0                 0

    This timetable stays under the limit (winding 72 °C).
    The surge may be too low: rebound "homes" ends at 60 minutes, but is used for 138.

    """
  check_report(study, 0, report)
}

test "a gap spaces the reconnections, but not the cuts" with scenarios {
  study = StudyJson {
    ..evening(),
    minutes_between_closings: 5.0,
    feeders: [
      feeder("Flats", 200.0),
      feeder("Shops", 150.0),
      feeder("Farms", 100.0),
      essential(feeder("Clinic", 120.0)),
      feeder("Works", 50.0),
    ],
    outages: [
      outage("17:30", "19:00", ["Flats"]),
      outage("17:00", "19:00", ["Shops", "Farms"]),
      outage("17:00", "19:02", ["Clinic"]),
      outage("19:03", "20:03", ["Works"]),
    ],
  }

  report = """
    Switching timetable
    Time              Switch  Feeder  Load kVA  Oil °C  Winding °C  Minutes off  Extra minutes
    2027-07-14 17:00  off     Shops        250    43.5        57.5
    2027-07-14 17:00  off     Farms        250    43.5        57.5
    2027-07-14 17:00  off     Clinic       250    43.5        57.5
    2027-07-14 17:30  off     Flats         50    39.9        41.2
    2027-07-14 19:00  on      Shops        350    31.9        27.9          120              0
    2027-07-14 19:03  off     Works        300    31.9        29.6
    2027-07-14 19:05  on      Clinic       540    31.9        30.3          125              3
    2027-07-14 19:10  on      Farms        740    32.3        34.7          130             10
    2027-07-14 19:15  on      Flats       1080    33.0        40.6          105             15
    2027-07-14 20:03  on      Works        677    38.9        57.1           60              0

    Extra outage
    Feeder  Essential  Extra minutes  For load  For heat  For switching
    Flats   no                    15         0         0             15
    Shops   no                     0         0         0              0
    Farms   no                    10         0         0             10
    Clinic  yes                    3         0         0              3
    Works   no                     0         0         0              0

    Heat and aging
                                      This timetable       All at once
    Peak winding °C                             61.1              63.9
      reached at                    2027-07-14 19:36  2027-07-14 19:24
    Peak oil °C                                 43.5              43.5
      reached at                    2027-07-14 16:00  2027-07-14 16:00
    Minutes at or over the limit                   0                 0
    Insulation life used, hours                 0.05              0.05
    Peak load kVA                               1080              1190
      reached at                    2027-07-14 19:15  2027-07-14 19:02
    Minutes past an overload limit                 0                 0

    This timetable stays under the limit (winding 140 °C).
    A look-ahead counted on a later cut. If a cut is late or canceled, plan again.
    The surge may be too low: rebound "homes" ends at 60 minutes, but is used for 130.

    """
  check_report(study, 0, report)
}

test "a load that's exactly at a limit of no minutes breaks it" with scenarios {
  study = StudyJson { ..evening(), limit: limit(140.0, overloads: [(1400.0, 0)]) }

  report = """
    Switching timetable
    Time              Switch  Feeder  Load kVA  Oil °C  Winding °C  Minutes off  Extra minutes
    2027-07-14 17:00  off     Flats          0    47.8        64.1
    2027-07-14 17:00  off     Clinic         0    47.8        64.1
    2027-07-14 19:00  on      Clinic       600    32.9        27.8          120              0
    2027-07-14 19:11  on      Flats       1371    33.8        39.2          131             11

    Extra outage
    Feeder  Essential  Extra minutes  For load  For heat  For switching
    Flats   no                    11        11         0              0
    Clinic  yes                    0         0         0              0

    Heat and aging
                                      This timetable       All at once
    Peak winding °C                             73.6              76.6
      reached at                    2027-07-14 19:34  2027-07-14 19:25
    Peak oil °C                                 47.8              47.8
      reached at                    2027-07-14 16:00  2027-07-14 16:00
    Minutes at or over the limit                   0                 0
    Insulation life used, hours                 0.12              0.14
    Peak load kVA                               1371              1400
      reached at                    2027-07-14 19:11  2027-07-14 19:00
    Minutes past an overload limit                 0                11

    This timetable stays under the limit (winding 140 °C).
    This timetable keeps to its overload limits.
    The surge may be too low: rebound "homes" ends at 60 minutes, but is used for 131.

    """
  check_report(study, 0, report)
}

test "a run that began earlier holds a feeder back" with scenarios {
  study = StudyJson {
    ..evening(),
    limit: limit(140.0, overloads: [(1000.0, 11)]),
    feeders: [feeder("Flats", 500.0), feeder("Shops", 100.0)],
    outages: [outage("17:00", "19:00", ["Flats"]), outage("17:00", "19:05", ["Shops"])],
  }

  report = """
    Switching timetable
    Time              Switch  Feeder  Load kVA  Oil °C  Winding °C  Minutes off  Extra minutes
    2027-07-14 17:00  off     Flats          0    42.5        55.9
    2027-07-14 17:00  off     Shops          0    42.5        55.9
    2027-07-14 19:00  on      Flats       1000    31.2        27.0          120              0
    2027-07-14 19:12  on      Shops       1109    35.0        51.8          132              7

    Extra outage
    Feeder  Essential  Extra minutes  For load  For heat  For switching
    Flats   no                     0         0         0              0
    Shops   no                     7         7         0              0

    Heat and aging
                                      This timetable       All at once
    Peak winding °C                             64.7              65.9
      reached at                    2027-07-14 19:29  2027-07-14 19:26
    Peak oil °C                                 42.5              42.5
      reached at                    2027-07-14 16:00  2027-07-14 16:00
    Minutes at or over the limit                   0                 0
    Insulation life used, hours                 0.05              0.05
    Peak load kVA                               1109              1200
      reached at                    2027-07-14 19:12  2027-07-14 19:05
    Minutes past an overload limit                 0                 5

    This timetable stays under the limit (winding 140 °C).
    This timetable keeps to its overload limits.
    The surge may be too low: rebound "homes" ends at 60 minutes, but is used for 132.

    """
  check_report(study, 0, report)
}

test "one feeder waits for load, for heat and for switching" with scenarios {
  study = StudyJson {
    ..evening(),
    minutes_between_closings: 3.0,
    limit: limit(104.0, overloads: [(1500.0, 15), (1800.0, 0)]),
    feeders: [
      feeder("Flats", 410.0),
      feeder("Hillside", 330.0),
      feeder("Shops", 170.0),
      essential(feeder("Clinic", 130.0)),
    ],
  }

  report = """
    Switching timetable
    Time              Switch  Feeder    Load kVA  Oil °C  Winding °C  Minutes off  Extra minutes
    2027-07-14 17:00  off     Flats            0    69.8        97.2
    2027-07-14 17:00  off     Hillside         0    69.8        97.2
    2027-07-14 17:00  off     Shops            0    69.8        97.2
    2027-07-14 17:00  off     Clinic           0    69.8        97.2
    2027-07-14 19:00  on      Clinic         260    39.9        31.3          120              0
    2027-07-14 19:03  on      Flats         1080    39.6        32.4          123              3
    2027-07-14 19:06  on      Hillside      1740    40.6        40.6          126              6
    2027-07-14 19:33  on      Shops         1338    53.9        94.9          153             33

    Extra outage
    Feeder    Essential  Extra minutes  For load  For heat  For switching
    Flats     no                     3         0         0              3
    Hillside  no                     6         0         0              6
    Shops     no                    33        13        14              6
    Clinic    yes                    0         0         0              0

    Heat and aging
                                      This timetable       All at once
    Peak winding °C                            103.9             115.9
      reached at                    2027-07-14 19:50  2027-07-14 19:25
    Peak oil °C                                 69.8              69.8
      reached at                    2027-07-14 16:00  2027-07-14 16:00
    Minutes at or over the limit                   0                44
    Insulation life used, hours                 4.67              7.74
    Peak load kVA                               1740              2080
      reached at                    2027-07-14 19:06  2027-07-14 19:00
    Minutes past an overload limit                 0                18

    This timetable stays under the limit (winding 104 °C).
    This timetable keeps to its overload limits.
    The surge may be too low: rebound "homes" ends at 60 minutes, but is used for 153.

    """
  check_report(study, 0, report)
}

test "an overload that no reconnection caused is warned of" with scenarios {
  works = FeederJson {
    ..feeder("Works", 0.0),
    load_kva: [0.0, 0.0, 0.0, 0.0, 0.0, 0.0, 0.0, 1000.0],
  }

  study = StudyJson {
    ..evening(),
    look_ahead_minutes: 30,
    limit: limit(140.0, overloads: [(903.0, 10), (958.0, 0)]),
    feeders: [works, feeder("Farms", 500.0)],
    outages: [outage("17:00", "18:00", ["Farms"])],
  }

  report = """
    Switching timetable
    Time              Switch  Feeder  Load kVA  Oil °C  Winding °C  Minutes off  Extra minutes
    2027-07-14 17:00  off     Farms          0    37.8        48.3

    Extra outage
    Feeder  Essential  Extra minutes  For load  For heat  For switching
    Works   no                     0         0         0              0
    Farms   no                   300       300         0              0

    Heat and aging
                                      This timetable       All at once
    Peak winding °C                             78.8             129.3
      reached at                    2027-07-14 21:17  2027-07-14 21:20
    Peak oil °C                                 49.0              80.5
      reached at                    2027-07-14 21:51  2027-07-14 21:58
    Minutes at or over the limit                   0                 0
    Insulation life used, hours                 0.13             37.23
    Peak load kVA                               1000              1500
      reached at                    2027-07-14 21:00  2027-07-14 21:00
    Minutes past an overload limit                25               220

    This timetable stays under the limit (winding 140 °C).
    WARNING: this timetable first breaks an overload limit (903 kVA, 10 min) at 2027-07-14 20:53.
    WARNING: Farms is still off when the study ends, at 2027-07-14 23:00.

    """
  check_report(study, 1, report)
}

test "a timer goes ahead of an essential feeder, which waits for heat" with scenarios {
  clinic = FeederJson { ..essential(feeder("Clinic", 300.0)), timer: :bool(false) }
  study = StudyJson {
    ..evening(),
    limit: limit(72.0),
    feeders: [timed(feeder("Flats", 400.0)), clinic],
  }

  report = """
    Switching timetable
    Time              Switch  Feeder  Load kVA  Oil °C  Winding °C  Minutes off  Extra minutes
    2027-07-14 17:00  off     Flats          0    47.8        64.1
    2027-07-14 17:00  off     Clinic         0    47.8        64.1
    2027-07-14 19:00  timer   Flats        800    32.9        27.8          120              0
    2027-07-14 19:17  on      Clinic      1198    35.6        48.9          137             17

    Extra outage
    Feeder  Essential  Extra minutes  For load  For heat  For switching
    Flats   no                     0         0         0              0
    Clinic  yes                   17         0        17              0

    Heat and aging
                                      This timetable       All at once
    Peak winding °C                             71.8              76.6
      reached at                    2027-07-14 19:39  2027-07-14 19:25
    Peak oil °C                                 47.8              47.8
      reached at                    2027-07-14 16:00  2027-07-14 16:00
    Minutes at or over the limit                   0                30
    Insulation life used, hours                 0.11              0.14
    Peak load kVA                               1198              1400
      reached at                    2027-07-14 19:17  2027-07-14 19:00
    Minutes past an overload limit                 0                 0

    This timetable stays under the limit (winding 72 °C).
    The surge may be too low: rebound "homes" ends at 60 minutes, but is used for 137.

    """
  check_report(study, 0, report)
}

test "timers close after the cuts and before the reconnections, and outside the gap"
    with scenarios {
  study = StudyJson {
    ..evening(),
    minutes_between_closings: 5.0,
    feeders: [
      feeder("Shops", 100.0),
      timed(feeder("Flats", 80.0)),
      feeder("Farms", 60.0),
      timed(essential(feeder("Pumps", 40.0))),
      timed(feeder("Mill", 30.0)),
      feeder("Works", 20.0),
    ],
    outages: [
      outage("17:30", "19:00", ["Flats"]),
      outage("17:00", "19:00", ["Shops", "Farms", "Pumps"]),
      outage("17:00", "19:02", ["Mill"]),
      outage("19:00", "20:00", ["Works"]),
    ],
  }

  report = """
    Switching timetable
    Time              Switch  Feeder  Load kVA  Oil °C  Winding °C  Minutes off  Extra minutes
    2027-07-14 17:00  off     Shops        100    31.3        37.5
    2027-07-14 17:00  off     Farms        100    31.3        37.5
    2027-07-14 17:00  off     Pumps        100    31.3        37.5
    2027-07-14 17:00  off     Mill         100    31.3        37.5
    2027-07-14 17:30  off     Flats         20    30.1        29.9
    2027-07-14 19:00  off     Works        440    27.7        25.9
    2027-07-14 19:00  timer   Flats        440    27.7        25.9           90              0
    2027-07-14 19:00  timer   Pumps        440    27.7        25.9          120              0
    2027-07-14 19:00  on      Shops        440    27.7        25.9          120              0
    2027-07-14 19:02  timer   Mill         500    27.9        27.6          122              0
    2027-07-14 19:05  on      Farms        620    28.1        30.3          125              5
    2027-07-14 20:00  on      Works        352    30.4        38.4           60              0

    Extra outage
    Feeder  Essential  Extra minutes  For load  For heat  For switching
    Shops   no                     0         0         0              0
    Flats   no                     0         0         0              0
    Farms   no                     5         0         0              5
    Pumps   yes                    0         0         0              0
    Mill    no                     0         0         0              0
    Works   no                     0         0         0              0

    Heat and aging
                                      This timetable       All at once
    Peak winding °C                             41.2              41.5
      reached at                    2027-07-14 19:25  2027-07-14 19:24
    Peak oil °C                                 31.3              31.3
      reached at                    2027-07-14 16:00  2027-07-14 16:00
    Minutes at or over the limit                   0                 0
    Insulation life used, hours                 0.01              0.01
    Peak load kVA                                620               620
      reached at                    2027-07-14 19:05  2027-07-14 19:02
    Minutes past an overload limit                 0                 0

    This timetable stays under the limit (winding 140 °C).
    A look-ahead counted on a later cut. If a cut is late or canceled, plan again.
    The surge may be too low: rebound "homes" ends at 60 minutes, but is used for 125.

    """
  check_report(study, 0, report)
}

test "timers that break the limits are warned of" with scenarios {
  study = StudyJson {
    ..evening(),
    limit: limit(72.0, overloads: [(1300.0, 5)]),
    feeders: [timed(feeder("Flats", 400.0)), timed(essential(feeder("Clinic", 300.0)))],
  }

  report = """
    Switching timetable
    Time              Switch  Feeder  Load kVA  Oil °C  Winding °C  Minutes off  Extra minutes
    2027-07-14 17:00  off     Flats          0    47.8        64.1
    2027-07-14 17:00  off     Clinic         0    47.8        64.1
    2027-07-14 19:00  timer   Flats       1400    32.9        27.8          120              0
    2027-07-14 19:00  timer   Clinic      1400    32.9        27.8          120              0

    Extra outage
    Feeder  Essential  Extra minutes  For load  For heat  For switching
    Flats   no                     0         0         0              0
    Clinic  yes                    0         0         0              0

    Heat and aging
                                      This timetable       All at once
    Peak winding °C                             76.6              76.6
      reached at                    2027-07-14 19:25  2027-07-14 19:25
    Peak oil °C                                 47.8              47.8
      reached at                    2027-07-14 16:00  2027-07-14 16:00
    Minutes at or over the limit                  30                30
    Insulation life used, hours                 0.14              0.14
    Peak load kVA                               1400              1400
      reached at                    2027-07-14 19:00  2027-07-14 19:00
    Minutes past an overload limit                 7                 7

    WARNING: this timetable first reaches the limit (winding 72 °C) at 2027-07-14 19:15.
    That follows a timer's closing at 2027-07-14 19:00.
    WARNING: this timetable first breaks an overload limit (1300 kVA, 5 min) at 2027-07-14 19:05.
    That follows a timer's closing at 2027-07-14 19:00.
    The surge may be too low: rebound "homes" ends at 60 minutes, but is used for 120.

    """
  check_report(study, 1, report)
}

test "a timer's outages that touch or overlap are one, and its surge carries over" with scenarios {
  study = StudyJson {
    ..evening(),
    feeders: [timed(feeder("Flats", 400.0)), feeder("Shops", 100.0)],
    outages: [
      outage("16:30", "17:00", ["Flats"]),
      outage("17:00", "17:45", ["Flats"]),
      outage("17:30", "18:00", ["Flats"]),
      outage("18:05", "18:15", ["Flats"]),
    ],
  }

  report = """
    Switching timetable
    Time              Switch  Feeder  Load kVA  Oil °C  Winding °C  Minutes off  Extra minutes
    2027-07-14 16:30  off     Flats        100    37.8        48.3
    2027-07-14 18:00  timer   Flats        900    31.2        28.8           90              0
    2027-07-14 18:05  off     Flats        100    32.6        38.8
    2027-07-14 18:15  timer   Flats        900    32.0        34.9           10              0

    Extra outage
    Feeder  Essential  Extra minutes  For load  For heat  For switching
    Flats   no                     0         0         0              0
    Shops   no                     0         0         0              0

    Heat and aging
                                      This timetable       All at once
    Peak winding °C                             56.2              56.2
      reached at                    2027-07-14 18:38  2027-07-14 18:38
    Peak oil °C                                 37.8              37.8
      reached at                    2027-07-14 16:00  2027-07-14 16:00
    Minutes at or over the limit                   0                 0
    Insulation life used, hours                 0.02              0.02
    Peak load kVA                                900               900
      reached at                    2027-07-14 18:00  2027-07-14 18:00
    Minutes past an overload limit                 0                 0

    This timetable stays under the limit (winding 140 °C).
    The surge may be too low: rebound "homes" ends at 60 minutes, but is used for 100.

    """
  check_report(study, 0, report)
}

test "a timer closes in the study's last minute" with scenarios {
  study = StudyJson {
    ..evening(),
    feeders: [timed(feeder("Flats", 400.0)), essential(feeder("Clinic", 300.0))],
    outages: [outage("22:00", "22:59", ["Flats"])],
  }

  report = """
    Switching timetable
    Time              Switch  Feeder  Load kVA  Oil °C  Winding °C  Minutes off  Extra minutes
    2027-07-14 22:00  off     Flats        300    47.8        64.1
    2027-07-14 22:59  timer   Flats       1093    40.3        40.7           59              0

    Extra outage
    Feeder  Essential  Extra minutes  For load  For heat  For switching
    Flats   no                     0         0         0              0
    Clinic  yes                    0         0         0              0

    Heat and aging
                                      This timetable       All at once
    Peak winding °C                             64.1              64.1
      reached at                    2027-07-14 16:00  2027-07-14 16:00
    Peak oil °C                                 47.8              47.8
      reached at                    2027-07-14 16:00  2027-07-14 16:00
    Minutes at or over the limit                   0                 0
    Insulation life used, hours                 0.12              0.12
    Peak load kVA                               1093              1093
      reached at                    2027-07-14 22:59  2027-07-14 22:59
    Minutes past an overload limit                 0                 0

    This timetable stays under the limit (winding 140 °C).
    The study ends too soon, so the peaks and aging may miss some surge.

    """
  check_report(study, 0, report)
}

test "an outage that's longer than its rebound covers gets a note" with scenarios {
  var study = StudyJson { ..example(), outages: [outage("14:00", "18:30")] }
  study.rebounds["homes"].growth.retain(point => point.outage_minutes != 270.0)
  report = """
    Switching timetable
    Time              Switch  Feeder        Load kVA  Oil °C  Winding °C  Minutes off  Extra minutes
    2027-07-14 14:00  off     Extension 4          0    51.4        68.4
    2027-07-14 14:00  off     Hillside             0    51.4        68.4
    2027-07-14 14:00  off     Station Road         0    51.4        68.4
    2027-07-14 14:00  off     Market               0    51.4        68.4
    2027-07-14 14:00  off     Hospital             0    51.4        68.4
    2027-07-14 14:00  off     Water pumps          0    51.4        68.4
    2027-07-14 18:30  on      Hospital          1260    29.0        27.7          270              0
    2027-07-14 18:33  on      Water pumps       2240    28.9        28.1          273              3
    2027-07-14 18:36  on      Extension 4       7720    28.9        29.0          276              6
    2027-07-14 18:39  on      Hillside         12390    29.5        34.1          279              9
    2027-07-14 18:42  on      Station Road     16415    31.0        43.3          282             12
    2027-07-14 18:45  on      Market           17617    33.5        56.1          285             15

    Extra outage
    Feeder        Essential  Extra minutes  For load  For heat  For switching
    Extension 4   no                     6         0         0              6
    Hillside      no                     9         0         0              9
    Station Road  no                    12         0         0             12
    Market        no                    15         0         0             15
    Hospital      yes                    0         0         0              0
    Water pumps   yes                    3         0         0              3

    Heat and aging
                                      This timetable       All at once
    Peak winding °C                            116.2             120.1
      reached at                    2027-07-14 19:16  2027-07-14 19:07
    Peak oil °C                                 59.7              61.5
      reached at                    2027-07-14 20:01  2027-07-14 19:50
    Minutes at or over the limit                   0                 4
    Insulation life used, hours                 4.92              7.39
    Peak load kVA                              17617             18163
      reached at                    2027-07-14 18:45  2027-07-14 18:30
    Minutes past an overload limit                 0                 7

    This timetable stays under the limit (winding 120 °C, oil 105 °C).
    This timetable keeps to its overload limits.
    The surge may be too low: rebound "homes" ends at 120 minutes, but is used for 282.
    The surge may be too low: rebound "business" ends at 120 minutes, but is used for 285.

    """
  check_report(study, 0, report)
}

// Shops is off for exactly its last point's 60 minutes. Flats is only past it by what's carried
// over.
test "the notes on rebounds come last, in the order that the feeders name them" with scenarios {
  names: List<Text> = ["flats", "mill", "shops", "homes"]
  study = StudyJson {
    ..evening(),
    minutes_between_closings: 1.0,
    rebounds: Map.of(names, name => (name, rebound(outage_minutes: 60.0))),
    feeders: [
      feeder("Shops", 100.0, rebound: "shops"),
      feeder("Mill", 80.0, rebound: "mill"),
      timed(feeder("Flats", 60.0, rebound: "flats")),
    ],
    outages: [
      outage("20:30", "21:30", ["Shops", "Mill"]),
      outage("17:00", "17:50", ["Flats"]),
      outage("18:10", "19:00", ["Flats"]),
    ],
  }

  report = """
    Switching timetable
    Time              Switch  Feeder  Load kVA  Oil °C  Winding °C  Minutes off  Extra minutes
    2027-07-14 17:00  off     Flats        180    28.9        32.9
    2027-07-14 17:50  timer   Flats        290    28.4        30.6           50              0
    2027-07-14 18:10  off     Flats        180    28.6        33.1
    2027-07-14 19:00  timer   Flats        300    28.2        30.6           50              0
    2027-07-14 20:30  off     Shops         60    28.7        33.0
    2027-07-14 20:30  off     Mill          60    28.7        33.0
    2027-07-14 21:30  on      Shops        260    27.6        26.8           60              0
    2027-07-14 21:31  on      Mill         420    27.6        27.1           61              1

    Extra outage
    Feeder  Essential  Extra minutes  For load  For heat  For switching
    Shops   no                     0         0         0              0
    Mill    no                     1         0         0              1
    Flats   no                     0         0         0              0

    Heat and aging
                                      This timetable       All at once
    Peak winding °C                             35.3              35.3
      reached at                    2027-07-14 21:55  2027-07-14 21:54
    Peak oil °C                                 28.9              28.9
      reached at                    2027-07-14 16:00  2027-07-14 16:00
    Minutes at or over the limit                   0                 0
    Insulation life used, hours                 0.00              0.00
    Peak load kVA                                420               420
      reached at                    2027-07-14 21:31  2027-07-14 21:30
    Minutes past an overload limit                 0                 0

    This timetable stays under the limit (winding 140 °C).
    The study ends too soon, so the peaks and aging may miss some surge.
    The surge may be too low: rebound "mill" ends at 60 minutes, but is used for 61.
    The surge may be too low: rebound "flats" ends at 60 minutes, but is used for 65.

    """
  check_report(study, 0, report)
}

// At the rated load, the winding is at 42 + 52 + 26 = 120 °C.
test "a winding that's exactly at its limit is warned of" with scenarios {
  study = StudyJson {
    ..example(),
    transformer: TransformerJson { ..example().transformer, k21: 1.45 },
    limit: limit(120.0),
    air: [reading("2027-07-14 12:00", 42.0), reading("2027-07-15 08:00", 42.0)],
    feeders: [feeder("A", 10000.0)],
    outages: [],
  }

  report = """
    Switching timetable
    No outage is scheduled.

    Extra outage
    Feeder  Essential  Extra minutes  For load  For heat  For switching
    A       no                     0         0         0              0

    Heat and aging
                                      This timetable       All at once
    Peak winding °C                            120.0             120.0
      reached at                    2027-07-14 12:00  2027-07-14 12:00
    Peak oil °C                                 94.0              94.0
      reached at                    2027-07-14 12:00  2027-07-14 12:00
    Minutes at or over the limit                 960               960
    Insulation life used, hours               203.19            203.19
    Peak load kVA                              10000             10000
      reached at                    2027-07-14 12:00  2027-07-14 12:00
    Minutes past an overload limit                 0                 0

    WARNING: this timetable first reaches the limit (winding 120 °C) at 2027-07-14 12:00.
    That's outside every look-ahead, and comes from feeders that are already on.

    """
  check_report(study, 1, report)
}

// At the rated load, the oil is at 20.4 + 52.3 = 72.7 °C.
test "oil that's exactly at its limit is warned of" with scenarios {
  study = StudyJson {
    ..example(),
    transformer: TransformerJson { ..example().transformer, oil_rise: 52.3 },
    limit: limit(120.0, oil: 72.7),
    air: [reading("2027-07-14 12:00", 20.4), reading("2027-07-15 08:00", 20.4)],
    feeders: [feeder("A", 10000.0)],
    outages: [],
  }

  report = """
    Switching timetable
    No outage is scheduled.

    Extra outage
    Feeder  Essential  Extra minutes  For load  For heat  For switching
    A       no                     0         0         0              0

    Heat and aging
                                      This timetable       All at once
    Peak winding °C                             98.7              98.7
      reached at                    2027-07-14 12:00  2027-07-14 12:00
    Peak oil °C                                 72.7              72.7
      reached at                    2027-07-14 12:00  2027-07-14 12:00
    Minutes at or over the limit                 960               960
    Insulation life used, hours                17.35             17.35
    Peak load kVA                              10000             10000
      reached at                    2027-07-14 12:00  2027-07-14 12:00
    Minutes past an overload limit                 0                 0

    WARNING: this timetable first reaches the limit (winding 120 °C, oil 72.7 °C) at 2027-07-14 12:00.
    That's outside every look-ahead, and comes from feeders that are already on.

    """
  check_report(study, 1, report)
}

test "an overload names the timers that closed in its own minute" with scenarios {
  on_timers: List<Text> = ["Extension 4", "Hillside", "Station Road", "Market"]
  study = StudyJson {
    ..example(),
    limit: limit(120.0, oil: 105.0, overloads: [(15_000.0, 0)]),
    feeders: example().feeders.map(it => if on_timers.has(it.name) { timed(it) } else { it }),
    outages: [
      outage("16:00", "18:30", on_timers),
      outage("14:00", "15:00", ["Hospital"]),
      outage("18:00", "22:00", ["Hospital"]),
    ],
  }

  report = """
    Switching timetable
    Time              Switch  Feeder        Load kVA  Oil °C  Winding °C  Minutes off  Extra minutes
    2027-07-14 14:00  off     Hospital          6266    51.4        68.4
    2027-07-14 16:00  off     Extension 4        700    50.8        68.2
    2027-07-14 16:00  off     Hillside           700    50.8        68.2
    2027-07-14 16:00  off     Station Road       700    50.8        68.2
    2027-07-14 16:00  off     Market             700    50.8        68.2
    2027-07-14 18:30  timer   Extension 4      17058    32.5        29.8          150              0
    2027-07-14 18:30  timer   Hillside         17058    32.5        29.8          150              0
    2027-07-14 18:30  timer   Station Road     17058    32.5        29.8          150              0
    2027-07-14 18:30  timer   Market           17058    32.5        29.8          150              0
    2027-07-14 22:00  on      Hospital          7102    48.1        58.9          480            180

    Extra outage
    Feeder        Essential  Extra minutes  For load  For heat  For switching
    Extension 4   no                     0         0         0              0
    Hillside      no                     0         0         0              0
    Station Road  no                     0         0         0              0
    Market        no                     0         0         0              0
    Hospital      yes                  180       180         0              0
    Water pumps   yes                    0         0         0              0

    Heat and aging
                                      This timetable       All at once
    Peak winding °C                            116.1             116.3
      reached at                    2027-07-14 19:07  2027-07-14 19:07
    Peak oil °C                                 60.6              61.2
      reached at                    2027-07-14 19:39  2027-07-14 19:38
    Minutes at or over the limit                   0                 0
    Insulation life used, hours                 4.51              4.59
    Peak load kVA                              17058             17058
      reached at                    2027-07-14 18:30  2027-07-14 18:30
    Minutes past an overload limit                28                28

    This timetable stays under the limit (winding 120 °C, oil 105 °C).
    WARNING: this timetable first breaks an overload limit (15000 kVA, 0 min) at 2027-07-14 18:30.
    That follows a timer's closing at 2027-07-14 18:30.
    The surge may be too low: rebound "business" ends at 120 minutes, but is used for 480.

    """
  check_report(study, 1, report)
}

test "a warning names no timer if a reconnection came after it" with scenarios {
  study = StudyJson {
    ..evening(),
    look_ahead_minutes: 1,
    limit: limit(72.0, overloads: [(1300.0, 5)]),
    rebounds: homes(rebound(outage_minutes: 61.0)),
    feeders: [timed(feeder("Flats", 400.0)), essential(feeder("Clinic", 300.0))],
    outages: [outage("17:00", "18:00", ["Flats"]), outage("17:00", "18:01", ["Clinic"])],
  }

  report = """
    Switching timetable
    Time              Switch  Feeder  Load kVA  Oil °C  Winding °C  Minutes off  Extra minutes
    2027-07-14 17:00  off     Flats          0    47.8        64.1
    2027-07-14 17:00  off     Clinic         0    47.8        64.1
    2027-07-14 18:00  timer   Flats        793    38.3        30.7           60              0
    2027-07-14 18:01  on      Clinic      1393    38.4        32.5           61              0

    Extra outage
    Feeder  Essential  Extra minutes  For load  For heat  For switching
    Flats   no                     0         0         0              0
    Clinic  yes                    0         0         0              0

    Heat and aging
                                      This timetable       All at once
    Peak winding °C                             77.5              77.5
      reached at                    2027-07-14 18:25  2027-07-14 18:25
    Peak oil °C                                 48.2              48.2
      reached at                    2027-07-14 18:56  2027-07-14 18:56
    Minutes at or over the limit                  33                33
    Insulation life used, hours                 0.17              0.17
    Peak load kVA                               1393              1393
      reached at                    2027-07-14 18:01  2027-07-14 18:01
    Minutes past an overload limit                 6                 6

    WARNING: this timetable first reaches the limit (winding 72 °C) at 2027-07-14 18:15.
    That's outside every look-ahead, and comes from feeders that are already on.
    WARNING: this timetable first breaks an overload limit (1300 kVA, 5 min) at 2027-07-14 18:06.

    """
  check_report(study, 1, report)
}

test "24:00 is the next day's midnight, in an outage and in the air" with scenarios {
  study = StudyJson {
    ..evening(),
    from: "2027-12-31 20:00",
    until: "2028-01-01 04:00",
    air: [reading("2027-12-30 24:00", 15.0), reading("2028-01-01 24:00", 27.0)],
    rebounds: homes(rebound(outage_minutes: 120.0)),
    feeders: [feeder("Flats", 400.0)],
    outages: [OutageJson { from: "2027-12-31 22:00", until: "2027-12-31 24:00" }],
  }

  report = """
    Switching timetable
    Time              Switch  Feeder  Load kVA  Oil °C  Winding °C  Minutes off  Extra minutes
    2027-12-31 22:00  off     Flats          0    38.9        46.8
    2028-01-01 00:00  on      Flats        800    34.0        31.5          120              0

    Extra outage
    Feeder  Essential  Extra minutes  For load  For heat  For switching
    Flats   no                     0         0         0              0

    Heat and aging
                                      This timetable       All at once
    Peak winding °C                             54.1              54.1
      reached at                    2028-01-01 00:24  2028-01-01 00:24
    Peak oil °C                                 40.2              40.2
      reached at                    2028-01-01 04:00  2028-01-01 04:00
    Minutes at or over the limit                   0                 0
    Insulation life used, hours                 0.02              0.02
    Peak load kVA                                800               800
      reached at                    2028-01-01 00:00  2028-01-01 00:00
    Minutes past an overload limit                 0                 0

    This timetable stays under the limit (winding 140 °C).

    """
  check_report(study, 0, report)
}
