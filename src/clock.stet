// Local dates and times, in whole minutes. South Africa has no clock changes, so every day has
// the same length.
import time

pub const minutes_per_day = 1440

// The minutes are counted from the start of 1970.
pub data LocalTime { minutes: Int }

pub LocalTime is Shown {
  fn text(self) -> Text {
    date = time.Date.from_day_number(@minutes.floor_div(minutes_per_day))
    minute = @minute_of_day()
    "{date} {(minute / 60).zero_pad(2)}:{(minute % 60).zero_pad(2)}"
  }
}

pub LocalTime is FromText {
  misfit = "must be a date and time, as in 2027-01-07 18:30"

  fn read(text: Str) -> LocalTime? {
    (date_text, some(time_text)) = text.cut(' ') else return none
    (hour_text, some(minute_text)) = time_text.cut(':') else return none
    date = try time.Date.parse(date_text)
    if time_text == "24:00" {
      return LocalTime { minutes: (try date.plus_days(1)).day_number() * minutes_per_day }
    }

    hour = try two_digits(hour_text, below: 24)
    minute = try two_digits(minute_text, below: 60)
    LocalTime { minutes: date.day_number() * minutes_per_day + hour * 60 + minute }
  }
}

fn two_digits(text: Str, below: Int) -> Int? {
  if text.size != 2 { return none }
  number = Int(try text.parse_digits(10))
  if number < below { number } else { none }
}

pub fn LocalTime.minute_of_day(self) -> Int { @minutes.floor_mod(minutes_per_day) }

pub fn LocalTime.plus(self, minutes: Int) -> LocalTime { LocalTime { minutes: @minutes + minutes } }

// Returns how many minutes later than `earlier` this is.
pub fn LocalTime.since(self, earlier: LocalTime) -> Int { @minutes - earlier.minutes }
