import ./clock { at, day }

test "hours include their first minute, and not the one that they end on" {
  office = Schedule.repeating(:work_days, Hours { from: 7, until: 18 })
  times = ["06:59", "07:00", "17:59", "18:00"]
  expect times.map(it => office.covers(at("2027-01-08 {it}"))) == [false, true, true, false]
}

test "hours that run past midnight belong to the day on which they began" {
  eve = Schedule.repeating(:game_eves, Hours { from: 22, until: 6 })
  expect not eve.covers(at("2027-01-08 03:00"))
  expect eve.covers(at("2027-01-08 22:00")) and eve.covers(at("2027-01-09 05:59"))
  expect not eve.covers(at("2027-01-09 06:00")) and not eve.covers(at("2027-01-09 22:00"))
}

fn kinds_of(date: Str) -> List<Days> {
  Days.all.filter(days => days != :every_day and days.include(day(date)))
}

test "each kind of day follows the calendar" {
  expect kinds_of("2027-01-08") == [:work_days, :class_days, :shop_days, :game_eves]
  expect kinds_of("2027-01-09") == [:shop_days, :weekends, :game_days]
  expect kinds_of("2027-01-10") == [:weekends]
  expect kinds_of("2027-01-18").is_empty()  // It's Martin Luther King Day.
  expect kinds_of("2027-03-16") == [:work_days, :shop_days, :tuesdays]  // It's spring break.
}
