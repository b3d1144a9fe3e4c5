// These tests run the real main on a simulated machine. They cover its input, its exit codes and
// its refusals. The tests in reports/ run it too, and check whole reports by their subject.
import server/scenarios { CommandResult, run_command, start_command }
import ./samples
import ./study_json {
  OutageJson, StudyJson, evening, example, feeder, homes, limit, reading, rebound, small,
}

fn with_tool(scene: fn()) {
  scenarios.run(main, autostart: false, files: [("study.json", samples.file)], scene)
}

fn run_study(study: StudyJson) -> CommandResult { run_command("", input: study.file()) }

fn refused(message: Str) -> CommandResult {
  CommandResult { exit_code: 2, stderr: "restoration-heat: {message}\n" }
}

// Checks the exit code and the whole report, and that nothing else is printed.
pub fn check_report(study: StudyJson, exit_code: u8, stdout: Str) {
  with_tool(() => {
    expect run_study(study) == CommandResult { exit_code, stdout }
  })
}

// Checks that the study gets no report, and a message that has these words.
fn check_refusal(study: StudyJson, words: Str) {
  with_tool(() => {
    result = run_study(study)
    expect result.exit_code == 2 and result.stdout == ""
    expect result.stderr.contains(words)
  })
}

test "a file and standard input give the same report" with scenarios {
  with_tool(() => {
    result = run_command("study.json")
    expect result.exit_code == 0 and result.stderr == ""
    expect result.stdout.contains("This timetable stays under the limit (winding 120 °C).\n")
    expect run_command("", input: samples.file) == result
  })
}

test "24:00 is the next day's midnight, in an outage and in the air" with scenarios {
  study = StudyJson {
    ..evening(),
    from: "2027-12-31 20:00",
    until: "2028-01-01 04:00",
    air: [reading("2027-12-30 24:00", 15.0), reading("2028-01-01 24:00", 27.0)],
    rebounds: homes(rebound(outage_minutes: 120.0)),
    feeders: [feeder("Flats", 400.0)],
    outages: [OutageJson { from: "2027-12-31 22:00", until: "2027-12-31 24:00" }],
  }

  report = """
    Switching timetable
    Time              Switch  Feeder  Load kVA  Oil °C  Winding °C  Minutes off  Extra minutes
    2027-12-31 22:00  off     Flats          0    38.9        46.8
    2028-01-01 00:00  on      Flats        800    34.0        31.5          120              0

    Extra outage
    Feeder  Essential  Extra minutes  For load  For heat  For switching
    Flats   no                     0         0         0              0

    Heat and aging
                                      This timetable       All at once
    Peak winding °C                             54.1              54.1
      reached at                    2028-01-01 00:24  2028-01-01 00:24
    Peak oil °C                                 40.2              40.2
      reached at                    2028-01-01 04:00  2028-01-01 04:00
    Minutes at or over the limit                   0                 0
    Insulation life used, hours                 0.02              0.02
    Peak load kVA                                800               800
      reached at                    2028-01-01 00:00  2028-01-01 00:00
    Minutes past an overload limit                 0                 0

    This timetable stays under the limit (winding 140 °C).

    """
  check_report(study, 0, report)
}

test "the comparison shows the overheating that the timetable avoids" with scenarios {
  with_tool(() => {
    rows = run_command("study.json").stdout.lines().map(line => line.words().list().join(" "))
    expect rows.has("Peak winding °C 119.0 154.7") and rows.has("Minutes at or over the limit 0 42")
  })
}

test "a feeder that's left off exits with 1" with scenarios {
  var study = small()
  study.feeders[1].load_kva = [900.0]
  with_tool(() => {
    result = run_study(study)
    expect result.exit_code == 1 and result.stdout.contains("WARNING: Clinic is still off")
  })
}

test "overheating exits with 1" with scenarios {
  var study = small()
  study.feeders[0].load_kva = [400.0, 100.0, 300.0, 1200.0]
  with_tool(() => {
    result = run_study(study)
    expect result.exit_code == 1 and result.stdout.contains("WARNING: this timetable first reaches")
  })
}

// Clinic is on for the 420 minutes from 21:00 to the end, which is past the last look-ahead.
test "breaking an overload limit exits with 1, though all else is well" with scenarios {
  (minutes, exit_code, verdict) = each(
    (420, 0, "This timetable keeps to its overload limits."),
    (
      419,
      1,
      "WARNING: this timetable first breaks an overload limit (1 kVA, 419 min) at 2027-01-08 03:59.",
    ),
  )
  study = StudyJson {
    ..small(),
    until: "2027-01-08 04:00",
    limit: limit(120.0, overloads: [(1.0, minutes)]),
    air: [reading("2027-01-07 17:00", 31.0), reading("2027-01-08 06:00", 20.0)],
  }

  with_tool(() => {
    result = run_study(study)
    expect result.exit_code == exit_code and result.stdout.count("WARNING") == exit_code
    expect result.stdout.contains("stays under the limit (winding 120 °C).\n{verdict}\n")
  })
}

test "a reader that goes away ends the tool with 141" with scenarios {
  with_tool(() => {
    process = start_command("study.json")
    process.close_output()
    expect process.wait_for_exit(1m) == 141
  })
}

test "bad input exits with 2, and prints no report" with scenarios {
  var unrated = small(), overloaded = small()
  unrated.transformer.rated_kva = -1.0
  overloaded.feeders[1].load_kva = [300_000.0]
  with_tool(() => {
    expect run_command("x") == refused(`"x": no such file or folder`)
    expect run_study(unrated) == refused(`"transformer.rated_kva": must be above 0`)
    expect run_study(overloaded)
      == refused("the temperatures are too high to work out; check the units")
    expect run_command("", input: "").exit_code == 2
    expect run_command("--nonsense").exit_code == 2
  })
}

test "a negative allowance is refused" with scenarios {
  study = StudyJson { ..evening(), limit: limit(140.0, overloads: [(1400.0, 0), (1200.0, -1)]) }
  check_refusal(study, "overloads[1].minutes")
}

test "a gap that isn't whole is refused" with scenarios {
  check_refusal(
    StudyJson { ..evening(), minutes_between_closings: 1.5 },
    "minutes_between_closings",
  )
}

test "a timer that isn't true or false is refused" with scenarios {
  var study = evening()
  study.feeders[1].timer = :text("yes")
  check_refusal(study, "feeders[1].timer")
}

test "names that differ only in spacing and in how an accent was typed are refused" with scenarios {
  study = StudyJson {
    ..evening(),
    feeders: [feeder("Caf\u{e9} Row", 400.0), feeder("Cafe\u{301}  Row", 300.0)],
  }

  check_refusal(study, "feeders[1].name")
}

test "air that stops a minute short of the last look-ahead is refused" with scenarios {
  var study = example()
  study.air[4].at = "2027-07-15 07:59"
  check_refusal(study, "240 minutes after 2027-07-15 04:00")
}

test "a rating in MVA is refused, with a hint about the units" with scenarios {
  var study = example()
  study.transformer.rated_kva = 10.0
  check_refusal(study, "check the units")
}

test "a mistake in a rebound is refused by the rebound's name" with scenarios {
  var study = example()
  study.rebounds["business"].decay_minutes = 0.0
  with_tool(() => {
    expect run_study(study) == refused(`"rebounds.business.decay_minutes": must be above 0`)
  })
}
