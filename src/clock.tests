import time

test "a time prints as it was written" {
  text = each("2027-01-07 18:05", "1969-12-31 23:59", "0000-01-01 00:00", "9999-12-31 23:59")
  expect "{try LocalTime.read(text)}" == text
}

test "anything but a real date and a whole minute is refused" {
  expect LocalTime.read(each("", "18:00", "2027-01-07", "2027-02-29 18:00")) is none
  expect LocalTime.read("2027-01-07 {each("24:01", "18:60", "8:00", "+8:00", "18:00:30")}") is none
}

test "minutes are counted across midnight and a leap day" {
  evening = try LocalTime.read("2028-02-28 23:30")
  expect evening.minute_of_day() == 1410
  expect "{evening.plus(45)}" == "2028-02-29 00:15"
  expect (try LocalTime.read("2028-03-01 00:00")).since(evening) == 1470
}

test "a day's times run from 00:00 to 24:00, which is the next day's start" (day: time.DayNumber) {
  today = time.Date.from_day_number(day)
  tomorrow = today.plus_days(1) else return
  for hour in 0..=25 {
    for minute in [0, 1, 59, 60] {
      since_midnight = 60 * hour + minute
      expect LocalTime.read("{today} {hour.zero_pad(2)}:{minute.zero_pad(2)}")?.minutes
        == if minute < 60 and since_midnight <= 1440 { day * 1440 + since_midnight } else { none }
    }
  }

  expect "{try LocalTime.read("{today} 24:00")}" == "{tomorrow} 00:00"
}

test "the calendar's last day has no next day for 24:00 to start" {
  expect LocalTime.read("9999-12-31 24:00") is none
}
