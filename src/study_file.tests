import ./samples

// Returns why this study file is refused, or "accepted".
fn refusal(file: Str) -> Text {
  _ = parse(file) catch e { return e.message }
  "accepted"
}

// The same for the sample, once `part` of it has been replaced.
fn refusal_with(part: Str, replacement: Str) -> Text {
  refusal(samples.file.replace(part, replacement))
}

test "times become minutes from the start" {
  study = parse(samples.file)
  expect "{study.start}" == "2027-01-07 18:00" and study.minutes == 480 and study.look_ahead == 120
  expect study.feeders[0].schedule.outages
    == [Outage { start: 60, end: 180 }, Outage { start: 345, end: 375 }]
  expect study.feeders[1].schedule.outages == [Outage { start: 60, end: 180 }]
}

test "the constants are kept as they were given" {
  study = parse(samples.file)
  expect study.transformer == samples.transformer and study.limit == Limit { winding: 120.0 }
  expect study.feeders.map(feeder => feeder.is_essential) == [false, true]
  expect study.feeders[0].rebound == samples.homes
}

test "the air follows a line between its readings" {
  air = parse(samples.file).air
  expect air.size == 600 and air[0].is_near(30.0, 1e-9) and air[330].is_near(24.5, 1e-9)
}

test "a daily load goes by the clock, and repeats" {
  flats = parse(samples.file).feeders[0]
  expect [0, 180, 360, 720, 1440].map(minute => flats.normal_kva(minute))
    == [520.0, 460.0, 400.0, 100.0, 520.0]
}

test "a limit for the oil is kept" {
  study = parse(samples.file.replace(`celsius": 120`, `celsius": 120, "oil_celsius": 95`))
  expect study.limit == Limit { winding: 120.0, oil: 95.0 }
}

fn with_gap(value: Str) -> Text {
  samples.file.replace(`"limit"`, `"minutes_between_closings": ` + value + `, "limit"`)
}

test "the gap between closings is a whole number from 0, and is 0 if it's left out" {
  expect parse(samples.file).reconnection_gap == 0
  expect parse(with_gap("5")).reconnection_gap == 5
  expect refusal(with_gap(each("0", "9223372036854775807"))) == "accepted"
  expect refusal(with_gap("-1")) == `"minutes_between_closings": can't be negative`
  expect refusal(with_gap(each("1.5", `"5"`, "null"))).starts_with(`"minutes_between_closings"`)
}

fn with_timer(value: Str) -> Text {
  samples.file.replace(`"essential"`, `"timer": ` + value + `, "essential"`)
}

test "a timer is true or false, and is false if it's left out" {
  has_timer = each(false, true)
  expect parse(with_timer("{has_timer}")).feeders.map(it => it.has_timer) == [false, has_timer]
}

test "any other timer is refused by its place" {
  value = each("null", "0", "1", `"true"`, `"yes"`, "[]", `{}`)
  expect refusal(with_timer(value)).starts_with(`"feeders[1].timer"`)
}

fn with_overloads(list: Str) -> Text {
  samples.file.replace(`celsius": 120`, `celsius": 120, "overloads": ` + list)
}

test "overload limits are kept in their order, and may be empty or left out" {
  study = parse(with_overloads(`[{"kva": 1800, "minutes": 0}, {"kva": 0.5, "minutes": 30}]`))
  expect study.overloads
    == [Overload { kva: 1800.0, minutes: 0 }, Overload { kva: 0.5, minutes: 30 }]
  expect parse(with_overloads("[]")).overloads == [] and parse(samples.file).overloads == []
}

test "a wrong overload limit is refused by its place" {
  (second, place) = each(
    (`{"kva": 0, "minutes": 5}`, "kva"),
    (`{"kva": -1, "minutes": 5}`, "kva"),
    (`{"kva": 1e999, "minutes": 5}`, "kva"),
    (`{"minutes": 5}`, "kva"),
    (`{"kva": 9, "minutes": -1}`, "minutes"),
    (`{"kva": 9, "minutes": 1.5}`, "minutes"),
    (`{"kva": 9}`, "minutes"),
  )
  message = refusal(with_overloads(`[{"kva": 9, "minutes": 0}, ` + second + "]"))
  expect message.starts_with("\"limit.overloads[1].{place}\"")
}

test "an overload limit can't have other fields" {
  expect refusal(with_overloads(`[{"kva": 9, "minutes": 5, "seconds": 1}]`))
    .starts_with(`"limit.overloads[0]": line 10`)
}

// The sample with a third feeder, Shops, which has a rebound of its own.
fn with_shops(second_outage_cuts: Str) -> Text {
  growth = `"growth": [{"outage_minutes": 90, "peak_factor": 1.5, "hold_minutes": 5}]`
  samples.file
    .replace(`"rebounds": {`, `"rebounds": {"tills": {` + growth + `, "decay_minutes": 8},`)
    .replace("\"homes\"}\n", `"homes"}, {"name": "Shops", "load_kva": [50], "rebound": "tills"}`)
    .replace(`["Flats"]`, second_outage_cuts)
}

test "each feeder has the rebound that it names" {
  study = parse(with_shops(`["Flats"]`))
  expect study.feeders.map(feeder => feeder.rebound.decay_minutes) == [20.0, 20.0, 8.0]
  expect study.feeders.map(feeder => feeder.rebound_name) == ["homes", "homes", "tills"]
}

test "an outage cuts every feeder that it lists, and no other" {
  study = parse(with_shops(each(`["Shops", "Flats"]`, `["Flats", "Shops", "Flats"]`)))
  expect study.feeders.map(feeder => feeder.schedule.outages.size) == [2, 1, 2]
}

test "a mistake is found however late in its list it comes" {
  expect parse(with_shops(`["Flats", "Shop"]`)) fails Invalid {
    message: `"outages[1].feeders": no feeder is named "Shop"`,
  }

  expect parse(with_shops(`["Flats"]`).replace("Shops", "Flats")) fails Invalid {
    message: `"feeders[2].name": "Flats" is already taken`,
  }

  expect refusal_with(`"celsius": 20}`, `"celsius": 20}, {"at": "2027-01-08 03:00", "celsius": 9}`)
    == `"air[2].at": must be later than the reading before it`
  expect refusal_with("30}", `30}, {"outage_minutes": 100, "peak_factor": 3, "hold_minutes": 0}`)
    .ends_with("must be in order of outage_minutes, with none repeated")
}

// Each is what's replaced in a sound rebound, its replacement, and the place that's then wrong.
test "every kind of mistake in a rebound is refused by its place, on one line" {
  growth = `[{"outage_minutes": 9, "peak_factor": 2, "hold_minutes": 5}]`
  sound = `{"growth": ` + growth + `, "decay_minutes": 8}`
  (part, replacement, place) = each<(Text, Text, Text)>(
    (sound, "null", ""),
    (sound, "[]", ""),
    ("8}", `8}, "NAME": ` + sound, ""),
    ("8", "0", ".decay_minutes"),
    ("8", "1e999", ".decay_minutes"),
    ("8", `"8"`, ".decay_minutes"),
    ("8", `8, "decay_minutes": 8`, ".decay_minutes"),
    (`, "decay_minutes": 8`, "", ".decay_minutes"),
    ("decay_minutes", "decay", ".decay"),
    (growth, "[]", ".growth"),
    ("5}", `5}, {"outage_minutes": 3, "peak_factor": 2, "hold_minutes": 5}`, ".growth"),
    ("5}", "5}, 7", ".growth[1]"),
    ("9", "0", ".growth[0].outage_minutes"),
    ("2", "0.5", ".growth[0].peak_factor"),
    ("5", "-1", ".growth[0].hold_minutes"),
    ("hold_minutes", "hold", ".growth[0].hold"),
  )
  (written, shown) = each(
    ("tills", "tills"),
    ("Corner shops", "Corner shops"),
    ("a.b", "a.b"),
    ("café", "café"),
    (`caf\u00e9`, "café"),
    (`a\nb`, `a\nb`),
    (`a\"b`, `a\"b`),
  )
  entry = "\"NAME\": {sound.replace(part, replacement)}, ".replace("NAME", written)
  message = refusal_with(`"rebounds": {`, `"rebounds": {` + entry)
  expect message.starts_with("\"rebounds.{shown}{place}\": ") and not message.has('\n')
}

test "a name that differs from another only by a space at its end is taken" {
  expect refusal_with("Clinic", "Flats ") == `"feeders[1].name": "Flats " is already taken`
}

// Pieces of a name, as JSON writes them and as a person sees them in the report.
table Piece     | json: Str | seen: Str {
  letter        | "e"       | "e"
  capital       | "E"       | "E"
  accented      | `\u00e9`  | "é"
  with_accent   | `e\u0301` | "é"
  space         | " "       | " "
  no_break      | `\u00a0`  | " "
  zero_width    | `\u200b`  | ""
  left_to_right | `\u200e`  | ""
  tab           | `\t`      | "�"
  escape        | `\u001b`  | "�"
}

// Returns the name that these pieces spell, as it's written and as it's seen.
fn name_of(pieces: [Piece]) -> (Text, Text) {
  seen = pieces.map(piece => piece.seen).join("")
  (pieces.map(piece => piece.json).join(""), seen.words().list().join(" "))
}

// The names differ in one piece, and their other pieces are drawn.
test "two names are accepted just when a person can tell them apart" (rest: [Piece?; 3], at: u8) {
  shared_pieces = [Piece.letter] + rest.filter_map(it => it)
  place = Int(at) % (shared_pieces.size + 1)
  names = Piece.all.map(piece => name_of(shared_pieces[..place] + [piece] + shared_pieces[place..]))
  for (first, first_seen) in names {
    for (second, second_seen) in names {
      verdict = refusal(samples.file.replace("Flats", first).replace("Clinic", second))
      if first_seen == second_seen {
        expect verdict.starts_with(`"feeders[1].name"`) and verdict.ends_with("is already taken")
      } else {
        expect verdict == "accepted"
      }
    }
  }
}

test "parts that disagree are refused" {
  expect refusal_with("2027-01-08 02:00", "2027-01-07 18:00")
    == `"until": must be later than "from"`
  expect refusal_with("Clinic", "Flats") == `"feeders[1].name": "Flats" is already taken`
  expect refusal_with(`"homes":`, `"shops":`) == `"feeders[0].rebound": no rebound is named "homes"`
  expect refusal_with(`["Flats"]`, `["Flat"]`) == `"outages[1].feeders": no feeder is named "Flat"`
  expect refusal_with(`["Flats"]`, "[]")
    == `"outages[1].feeders": can't be empty; leave it out to cut all`
}

test "an outage has to lie inside the study" {
  expect refusal_with("19:00", "18:00") == "accepted"
    and refusal_with("00:15", "01:59") == "accepted"
  expect refusal_with("19:00", "17:59") == `"outages[0].from": is before the study starts`
  expect refusal_with("19:00", "21:00") == `"outages[0].until": must be later than its "from"`
  expect refusal_with("00:15", "02:00") == `"outages[1].until": must be before the study ends`
}

test "the air has to cover the study and its last look-ahead" {
  expect refusal_with("17:00", "18:00") == "accepted"
  expect refusal_with("17:00", "18:01") == `"air": needs a reading at 2027-01-07 18:00 or earlier`
  expect refusal_with("04:00", "03:59")
    == `"air": needs a reading at least 120 minutes after 2027-01-08 02:00, for the look-ahead`
  expect refusal_with(`"look_ahead_minutes": 120,`, "").contains("at least 360 minutes")
  expect refusal_with("120,", "9223372036854775807,").starts_with(`"air": needs a reading`)
  expect refusal_with("2027-01-08 04:00", "2027-01-07 17:00")
    == `"air[1].at": must be later than the reading before it`
}

test "a value that's out of range or misspelled is refused by its path" {
  expect refusal_with("1000", "0") == `"transformer.rated_kva": must be above 0`
  expect refusal_with("[300]", "[-1]") == `"feeders[1].load_kva[0]": can't be negative`
  expect refusal_with("[300]", "[]") == `"feeders[1].load_kva": needs at least one value`
  expect refusal_with("31", "304")
    == `"air[0].celsius": must be an air temperature, from -100 to 100`
  expect refusal_with("180", "60")
    == `"rebounds.homes.growth": must be in order of outage_minutes, with none repeated`
  expect refusal_with("19:00", "7pm")
    == `"outages[0].from": must be a date and time, as in 2027-01-07 18:30`
  expect refusal_with("1000", each("1e999", `"Infinity"`, `"NaN"`))
    .starts_with(`"transformer.rated_kva"`)
  expect refusal_with("essential", "esential").contains("esential")
}

// The sample, with `value` as its first number that's called `field`.
fn with_number(field: Str, value: Str) -> Text {
  (before, some(rest)) = samples.file.cut_text("\"{field}\": ") else panic("no such field")
  digits = ascii_set("0123456789.")
  "{before}\"{field}\": {value}{rest[rest.skip(0, digits)..]}"
}

test "a constant that has to be above 0 can't be 0" {
  field = each(
    "rated_kva",
    "oil_rise",
    "winding_rise",
    "loss_ratio",
    "oil_exponent",
    "winding_exponent",
    "oil_minutes",
    "winding_minutes",
    "k11",
    "k22",
    "outage_minutes",
    "decay_minutes",
  )
  expect refusal(with_number(field, "0.01")) == "accepted"
  expect refusal(with_number(field, "0")).contains(field)
    and refusal(with_number(field, "0")).ends_with("must be above 0")
}

test "any other range includes its ends, and nothing past them" {
  (field, end, past, reason) = each(
    ("k21", "1", "0.99", "must be at least 1"),
    ("peak_factor", "1", "0.99", "must be at least 1"),
    ("hold_minutes", "0", "-0.01", "can't be negative"),
    ("look_ahead_minutes", "1", "0", "must be at least 1"),
    ("celsius", "100", "100.01", "from -100 to 100"),
    ("celsius", "-100", "-100.01", "from -100 to 100"),
  )
  expect refusal(with_number(field, end)) == "accepted"
  expect refusal(with_number(field, past)).contains(field)
    and refusal(with_number(field, past)).ends_with(reason)
}

// Returns the sample's text from the first `start` to the next `end`.
fn text_between(start: Str, end: Str) -> Text {
  (_, some(rest)) = samples.file.cut_text(start) else panic("no such text")
  rest.cut_text(end).0
}

test "a study needs a feeder, a feeder needs a name, and a rebound needs a point" {
  expect refusal_with(text_between(`"feeders": [`, "\n  ]"), "")
    == `"feeders": needs at least one feeder`
  expect refusal_with("Clinic", each("", "  ")) == `"feeders[1].name": can't be blank`
  expect refusal_with(text_between(`"growth": [`, "]"), "").ends_with("needs at least one point")
}

test "a damaged file is read or refused, and never panics" (position: u16, new_byte: u8?) {
  var source = copy samples.file.bytes
  index = Int(position) % source.size
  if new_byte is some(byte) { source[index] = byte } else { source.truncate(index) }
  _ = parse(source) catch e {
    expect not e.message.is_empty()
    return
  }
}
