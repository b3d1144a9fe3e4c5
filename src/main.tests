// These tests run the real main on a simulated machine.
import server/scenarios { CommandResult, run_command, start_command }
import ./samples

fn with_tool(scene: fn()) {
  scenarios.run(main, autostart: false, files: [("study.json", samples.file)], scene)
}

fn run_with(part: Str, replacement: Str) -> CommandResult {
  run_command("", input: samples.file.replace(part, replacement))
}

fn refused(message: Str) -> CommandResult {
  CommandResult { exit_code: 2, stderr: "restoration-heat: {message}\n" }
}

test "a file and standard input give the same report" with scenarios {
  with_tool(() => {
    result = run_command("study.json")
    expect result.exit_code == 0 and result.stderr == ""
    expect result.stdout.contains("This timetable stays under the limit (winding 120 °C).\n")
    expect run_command("", input: samples.file) == result
  })
}

test "the comparison shows the overheating that the timetable avoids" with scenarios {
  with_tool(() => {
    rows = run_command("study.json").stdout.lines().map(line => line.words().list().join(" "))
    expect rows.has("Peak winding °C 119.0 154.7") and rows.has("Minutes at or over the limit 0 42")
  })
}

test "a feeder that's left off exits with 1" with scenarios {
  with_tool(() => {
    result = run_with("[300]", "[900]")
    expect result.exit_code == 1 and result.stdout.contains("WARNING: Clinic is still off")
  })
}

test "overheating exits with 1" with scenarios {
  with_tool(() => {
    result = run_with("520", "1200")
    expect result.exit_code == 1 and result.stdout.contains("WARNING: this timetable first reaches")
  })
}

// Clinic is on for the 420 minutes from 21:00 to the end, which is past the last look-ahead.
test "breaking an overload limit exits with 1, though all else is well" with scenarios {
  (minutes, exit_code, verdict) = each(
    (420, 0, "This timetable keeps to its overload limits."),
    (
      419,
      1,
      "WARNING: this timetable first breaks an overload limit (1 kVA, 419 min) at 2027-01-08 03:59.",
    ),
  )
  input = samples.file
    .replace("04:00", "06:00")
    .replace("02:00", "04:00")
    .replace(`celsius": 120`, `celsius": 120, "overloads": [{"kva": 1, "minutes": ` + "{minutes}}]")
  with_tool(() => {
    result = run_command("", input)
    expect result.exit_code == exit_code and result.stdout.count("WARNING") == exit_code
    expect result.stdout.contains("stays under the limit (winding 120 °C).\n{verdict}\n")
  })
}

test "bad input exits with 2, and prints no report" with scenarios {
  with_tool(() => {
    expect run_command("x") == refused(`"x": no such file or folder`)
    expect run_with("1000", "-1") == refused(`"transformer.rated_kva": must be above 0`)
    expect run_with("[300]", "[300000]")
      == refused("the temperatures are too high to work out; check the units")
    expect run_command("", input: "").exit_code == 2
    expect run_command("--nonsense").exit_code == 2
  })
}

test "a reader that goes away ends the tool with 141" with scenarios {
  with_tool(() => {
    process = start_command("study.json")
    process.close_output()
    expect process.wait_for_exit(1m) == 141
  })
}
