import ./clock { at, day }

fn dates_where(first: Str, last: Str, is_wanted: fn(Int) -> Bool) -> List<Text> {
  var dates = List<Text>()
  for number in day(first)..=day(last) {
    if is_wanted(number) { dates.push("{Date.from_day_number(number)}"[5..]) }
  }

  dates
}

test "the holidays of 2027" {
  expect dates_where("2027-01-01", "2027-12-31", it => holiday_on(it) is not none)
    == ["01-01", "01-18", "03-01", "05-31", "07-04", "09-06", "11-25", "12-25"]
}

test "games are on second and fourth Saturdays, and on first Wednesdays in winter" {
  expect dates_where("2027-03-01", "2027-04-30", it => game_on(it) is not none)
    == ["03-03", "03-13", "03-27", "04-10", "04-24"]
}

test "winter break runs over the new year" {
  dates = dates_where("2026-12-01", "2027-01-31", it => break_on(it) is not none)
  expect dates.size == 16 and dates[0] == "12-19" and dates[15] == "01-03"
}

test "a closure that began two days ago is found until its last minute" {
  last = at("2027-08-22 17:59")
  expect closures(:maple, last, last + hour).map(it => it.reason) == ["Move-in weekend"]
  expect closures(:maple, last + 1, last + hour).is_empty()
  expect closures(:library, last, last + hour).is_empty()
}
