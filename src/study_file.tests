import ./samples

// Returns why the sample is refused once `part` of it has been replaced.
fn refusal(part: Str, replacement: Str) -> Text {
  _ = parse(samples.file.replace(part, replacement)) catch e { return e.message }
  "accepted"
}

test "times become minutes from the start" {
  study = parse(samples.file)
  expect "{study.start}" == "2027-01-07 18:00" and study.minutes == 480 and study.look_ahead == 120
  expect study.feeders[0].outages
    == [Outage { start: 60, end: 180 }, Outage { start: 345, end: 375 }]
  expect study.feeders[1].outages == [Outage { start: 60, end: 180 }]
}

test "the constants are kept as they were given" {
  study = parse(samples.file)
  expect study.transformer == samples.transformer and study.limit == Limit { winding: 120.0 }
  expect study.feeders.map(feeder => feeder.is_essential) == [false, true]
  expect study.feeders[0].rebound == samples.homes
}

test "the air follows a line between its readings" {
  air = parse(samples.file).air
  expect air.size == 600 and air[0].is_near(30.0, 1e-9) and air[330].is_near(24.5, 1e-9)
}

test "a daily load goes by the clock, and repeats" {
  flats = parse(samples.file).feeders[0]
  expect [0, 180, 360, 720, 1440].map(minute => flats.normal_kva(minute))
    == [520.0, 460.0, 400.0, 100.0, 520.0]
}

test "parts that disagree are refused" {
  expect refusal("2027-01-08 02:00", "2027-01-07 18:00") == `"until": must be later than "from"`
  expect refusal("Clinic", "Flats") == `"feeders[1].name": "Flats" is already taken`
  expect refusal(`"homes":`, `"shops":`) == `"feeders[0].rebound": no rebound is named "homes"`
  expect refusal(`["Flats"]`, `["Flat"]`) == `"outages[1].feeders": no feeder is named "Flat"`
  expect refusal(`["Flats"]`, "[]")
    == `"outages[1].feeders": can't be empty; leave it out to cut all`
}

test "an outage has to lie inside the study" {
  expect refusal("19:00", "18:00") == "accepted" and refusal("00:15", "01:59") == "accepted"
  expect refusal("19:00", "17:59") == `"outages[0].from": is before the study starts`
  expect refusal("19:00", "21:00") == `"outages[0].until": must be later than its "from"`
  expect refusal("00:15", "02:00") == `"outages[1].until": must be before the study ends`
}

test "the air has to cover the study and its last look-ahead" {
  expect refusal("17:00", "18:00") == "accepted"
  expect refusal("17:00", "18:01") == `"air": needs a reading at 2027-01-07 18:00 or earlier`
  expect refusal("04:00", "03:59")
    == `"air": needs a reading at least 120 minutes after 2027-01-08 02:00, for the look-ahead`
  expect refusal(`"look_ahead_minutes": 120,`, "").contains("at least 360 minutes")
  expect refusal("120,", "9223372036854775807,").starts_with(`"air": needs a reading`)
  expect refusal("2027-01-08 04:00", "2027-01-07 17:00")
    == `"air[1].at": must be later than the reading before it`
}

test "a value that's out of range or misspelled is refused by its path" {
  expect refusal("1000", "0") == `"transformer.rated_kva": must be above 0`
  expect refusal("[300]", "[-1]") == `"feeders[1].load_kva[0]": can't be negative`
  expect refusal("[300]", "[]") == `"feeders[1].load_kva": needs at least one value`
  expect refusal("31", "304") == `"air[0].celsius": must be an air temperature, from -100 to 100`

  // The JSON reader gives a line number in place of a name that the file chose.
  expect refusal("180", "60")
    == `"rebounds.*.growth, line 17": must be in order of outage_minutes, with none repeated`
  expect refusal("19:00", "7pm")
    == `"outages[0].from": must be a date and time, as in 2027-01-07 18:30`
  expect refusal("1000", each("1e999", `"Infinity"`, `"NaN"`))
    .starts_with(`"transformer.rated_kva"`)
  expect refusal("essential", "esential").contains("esential")
}

test "a damaged file is read or refused, and never panics" (position: u16, new_byte: u8?) {
  var source = copy samples.file.bytes
  index = Int(position) % source.size
  if new_byte is some(byte) { source[index] = byte } else { source.truncate(index) }
  _ = parse(source) catch e {
    expect not e.message.is_empty()
    return
  }
}
