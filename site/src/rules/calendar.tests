import ./almanac { Shutdown, almanac_for, on }
import ./clock { at, day }

fn dates_where(first: Str, last: Str, is_wanted: fn(Int) -> Bool) -> List<Text> {
  var dates = List<Text>()
  for number in day(first)..=day(last) {
    if is_wanted(number) { dates.push("{Date.from_day_number(number)}"[5..]) }
  }

  dates
}

test "the holidays of 2027" {
  expect dates_where("2027-01-01", "2027-12-31", it => holiday_on(it) is not none)
    == ["01-01", "01-18", "03-01", "05-31", "07-04", "09-06", "11-25", "12-25"]
}

test "games are on second and fourth Saturdays, and on first Wednesdays in winter" {
  expect dates_where("2027-03-01", "2027-04-30", it => game_on(it) is not none)
    == ["03-03", "03-13", "03-27", "04-10", "04-24"]
}

test "the games of 2027" {
  expect dates_where("2027-01-01", "2027-12-31", it => game_on(it) is not none) == [
    "01-06", "01-09", "01-23", "02-03", "02-13", "02-27", "03-03", "03-13", "03-27", "04-10",
    "04-24", "05-08", "05-22", "06-12", "06-26", "07-10", "07-24", "08-14", "08-28", "09-11",
    "09-25", "10-09", "10-23", "11-13", "11-27", "12-01", "12-11", "12-25",
  ]
}

fn closed_in_2027(lot: Lot) -> Text {
  dates_where("2027-01-01", "2027-12-31", it => closure_starting(it)?.lot == lot).join(" ")
}

test "the closures of 2027" {
  expect closed_in_2027(:library)
    == "01-03 02-07 03-07 04-04 05-02 06-06 07-04 08-01 09-05 10-03 11-07 12-05"
  expect closed_in_2027(:riverside)
    == "01-14 02-11 03-11 04-08 05-13 06-10 07-08 08-12 09-09 10-14 11-11 12-09"
  expect closed_in_2027(:science)
    == "01-20 02-17 03-17 04-21 05-19 06-16 07-21 08-18 09-15 10-20 11-17 12-15"
  expect closed_in_2027(:garage)
    == "01-22 02-26 03-26 04-23 05-28 06-25 07-23 08-27 09-24 10-22 11-26 12-24"
  expect closed_in_2027(:field_house) == "05-15" and closed_in_2027(:maple) == "08-20"
  expect closed_in_2027(:stadium) == "" and closed_in_2027(:bookstore) == ""
}

// In 28 years, a year starts on each weekday, both with a leap day and without. The others are the
// first and last that can be typed, and one that's no leap year though four goes into it.
test "every holiday, break, game and closure is as the almanac has it" {
  year = each(List.filled_by(28, i => 2027 + i) + [2000, 2100, 2999])
  almanac = almanac_for(year, year)
  (first, last) = (on(year, 1, 1), on(year, 12, 31))
  for number in first..=last {
    expect holiday_on(number) == almanac.holidays.get(number)
    expect break_on(number) == almanac.breaks.get(number)
    expect game_on(number) == almanac.games.get(number)
  }

  for lot in Lot.all {
    found = closures(lot, first * day_length, (last + 1) * day_length - 1)
    expect found.map(it => Shutdown {
      lot: it.lot,
      reason: it.reason,
      from: it.span.from,
      until: it.span.until,
    }) == almanac.shutdowns.filter(it => it.lot == lot)
  }
}

test "winter break runs over the new year" {
  dates = dates_where("2026-12-01", "2027-01-31", it => break_on(it) is not none)
  expect dates.size == 16 and dates[0] == "12-19" and dates[15] == "01-03"
}

test "a closure that began two days ago is found until its last minute" {
  last = at("2027-08-22 17:59")
  expect closures(:maple, last, last + hour).map(it => it.reason) == ["Move-in weekend"]
  expect closures(:maple, last + 1, last + hour).is_empty()
  expect closures(:library, last, last + hour).is_empty()
}
