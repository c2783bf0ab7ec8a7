// Reads a campus time such as "2027-01-08 17:30".
pub fn at(text: Str) -> Int {
  date = Date.parse(text[..10]) else panic("a test has a bad date")
  of_day = TimeOfDay.parse(text[11..]) else panic("a test has a bad time")
  minute_at(date, of_day)
}

// Writes a campus time as `at` reads it.
pub fn written(minute: Int) -> Text {
  of_day = time_at(minute)
  "{date_at(minute)} {of_day.hour.zero_pad(2)}:{of_day.minute.zero_pad(2)}"
}

pub fn day(date: Str) -> Int { day_of(at("{date} 00:00")) }

expect at("2027-01-09 00:00") == at("2027-01-08 23:59") + 1
expect weekday_of(day("2027-01-08")) == :friday

test "a minute's date and time lead back to it" (minute: u32) {
  expect minute_at(date_at(minute / 2), time_at(minute / 2)) == minute / 2
}

test "weekdays agree with the standard library's" (number: u16) {
  expect Int(weekday_of(number)) + 1 == Date.from_day_number(number).weekday()
}
