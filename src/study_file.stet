// Reads the engineer's JSON file, checks that its parts agree, and turns it into a Study.
import json { Json }
import unicode
import ./clock { LocalTime, minutes_per_day }
import ./curve { Curve, Point }
import ./overload { Overload }
import ./ranges { AirCelsius, LookAhead, Minutes, NotNegative }
import ./rebound { Rebound }
import ./schedule { Outage, Schedule }
import ./study { Feeder, Study }
import ./thermal { Limit, Transformer }

// Says where the file is wrong, and how.
pub data Invalid { message: Text }

type Name = Text where not it.is_blank(), "can't be blank"
type DailyLoad = List<NotNegative> where it.size > 0, "needs at least one value"

data StudyFile {
  from: LocalTime,
  until: LocalTime,
  look_ahead_minutes: LookAhead = 360,
  minutes_between_closings: Minutes = 0,
  transformer: Transformer,
  limit: LimitEntry,
  air: List<Reading>,
  rebounds: Map<Text, Rebound>,
  feeders: List<FeederEntry>,
  outages: List<OutageEntry>,
}

data LimitEntry { winding_celsius: F64, oil_celsius: F64? = none, overloads: List<Overload> = [] }
data Reading { at: LocalTime, celsius: AirCelsius }

data FeederEntry {
  name: Name,
  essential: Bool = false,
  timer: Bool = false,
  load_kva: DailyLoad,
  rebound: Text,
}

// An outage that doesn't list its feeders cuts them all.
data OutageEntry { from: LocalTime, until: LocalTime, feeders: List<Text>? = none }

StudyFile is Json

pub fn parse(source: [u8]) -> Study {
  file = json.decode_strict<StudyFile>(source, accepts_non_finite: false) catch e {
    fail unreadable(e)
  }

  minutes = file.until.since(file.from)
  if minutes <= 0 { fail invalid("until", "must be later than \"from\"") }
  file.check_air()
  file.check_feeder_names()
  for index, outage in file.outages { file.check_outage("outages[{index}]", outage) }

  Study {
    start: file.from,
    minutes,
    look_ahead: file.look_ahead_minutes,
    reconnection_gap: file.minutes_between_closings,
    transformer: file.transformer,
    limit: Limit { winding: file.limit.winding_celsius, oil: file.limit.oil_celsius },
    overloads: file.limit.overloads,
    air: file.air_by_minute(minutes + file.look_ahead_minutes),
    feeders: List.filled_by(file.feeders.size, index => file.feeder(index)),
  }
}

// Words a mistake in the way that the JSON reader does.
fn invalid(path: Str, reason: Str) -> Invalid { Invalid { message: "\"{path}\": {reason}" } }

// The JSON reader's own message has * for a rebound's name. Its path has the name as the file
// spells it, with any escapes.
fn unreadable(error: json.Error) -> Invalid {
  path = json.unquote("\"{error.path}\"") else error.path
  if not path.starts_with("rebounds.") { return Invalid { message: "{error}" } }
  Invalid { message: "{json.quote(path)}: {error.reason}" }
}

// The readings have to cover every look-ahead, since a guess at the air could hide overheating.
fn StudyFile.check_air(self) {
  for index in 1..@air.size {
    if @air[index].at.since(@air[index - 1].at) <= 0 {
      fail invalid("air[{index}].at", "must be later than the reading before it")
    }
  }

  if not @air.any(reading => reading.at.since(@from) <= 0) {
    fail invalid("air", "needs a reading at {@from} or earlier")
  }

  if not @air.any(reading => reading.at.since(@until) >= @look_ahead_minutes) {
    fail invalid(
      "air",
      "needs a reading at least {@look_ahead_minutes} minutes after {@until}, for the look-ahead",
    )
  }
}

fn StudyFile.check_feeder_names(self) {
  if @feeders.is_empty() { fail invalid("feeders", "needs at least one feeder") }
  var taken = Set<Text>()
  for index, feeder in @feeders {
    if not taken.add(appearance(feeder.name)) {
      fail invalid("feeders[{index}].name", "{json.quote(feeder.name)} is already taken")
    }
  }
}

// What a person sees of a name in the timetable, where it's all that says which breaker to close.
fn appearance(name: Str) -> Text {
  var visible = ""
  for char in unicode.format_table([[name]], []).chars {
    if not unicode.is_default_ignorable(char) { visible.push_char(char) }
  }

  unicode.nfc(unicode.words(visible).join(" "))
}

fn StudyFile.check_outage(self, path: Str, outage: OutageEntry) {
  if outage.until.since(outage.from) <= 0 {
    fail invalid("{path}.until", "must be later than its \"from\"")
  }

  if outage.from.since(@from) < 0 { fail invalid("{path}.from", "is before the study starts") }
  if outage.until.since(@until) >= 0 {
    fail invalid("{path}.until", "must be before the study ends")
  }

  names = outage.feeders else return
  if names.is_empty() {
    fail invalid("{path}.feeders", "can't be empty; leave it out to cut all")
  }

  for name in names {
    if not @feeders.any(feeder => feeder.name == name) {
      fail invalid("{path}.feeders", "no feeder is named {json.quote(name)}")
    }
  }
}

fn StudyFile.air_by_minute(self, minutes: Size) -> List<F64> {
  air = Curve {
    points: @air.map(reading => Point { x: F64(reading.at.since(@from)), y: reading.celsius }),
  }

  List.filled_by(minutes, minute => air.at(F64(minute)))
}

fn StudyFile.feeder(self, index: Size) -> Feeder {
  entry = @feeders[index]
  rebound = @rebounds.get(entry.rebound)
    else fail invalid("feeders[{index}].rebound", "no rebound is named {json.quote(entry.rebound)}")
  load = daily_curve(entry.load_kva)
  outages = @outages
    .filter(outage => outage.cuts(entry.name))
    .map(outage => Outage { start: outage.from.since(@from), end: outage.until.since(@from) })
  Feeder {
    name: entry.name,
    is_essential: entry.essential,
    has_timer: entry.timer,
    daily_kva: List.filled_by(
      minutes_per_day,
      minute => load.at(F64(@from.plus(minute).minute_of_day())),
    ),
    rebound_name: entry.rebound,
    rebound,
    schedule: Schedule.of(outages),
  }
}

fn OutageEntry.cuts(self, name: Str) -> Bool {
  names = @feeders else return true
  names.any(listed => listed == name)
}

// Spreads the values evenly over a day from midnight, and leads the last one back to the first.
fn daily_curve(kva: DailyLoad) -> Curve {
  spacing = F64(minutes_per_day) / F64(kva.size)
  Curve {
    points: List.filled_by(kva.size + 1, i => Point { x: F64(i) * spacing, y: kva[i % kva.size] }),
  }
}
