// The made-up campus calendar. Each event follows a rule, such as "the third Monday of January", so
// the calendar never runs out.
import time { Date, DayNumber }
import ./clock { Span, Weekday, day_length, day_of, hour, weekday_of }
import ./lot { Lot }

// Nothing is planned for a day that's too far off to have a date.
fn date_of(day: Int) -> Date? { Date.from_day_number(try DayNumber.of(day)) }

// Whether the date is its month's first, second or later Monday, or whichever weekday it is.
fn week_of(date: Date) -> Int { (date.day - 1) / 7 + 1 }

pub fn holiday_on(day: Int) -> Str? {
  date = try date_of(day)
  holidays(date.month, date.day, weekday_of(day))
}

table holidays(month: Int, day: Int, weekday: Weekday) -> Str? {
  1  | 1       | _         => "New Year's Day"
  1  | 15..=21 | :monday   => "Martin Luther King Day"
  3  | 1..=7   | :monday   => "Founders' Day"
  5  | 25..=31 | :monday   => "Memorial Day"
  7  | 4       | _         => "Independence Day"
  9  | 1..=7   | :monday   => "Labor Day"
  11 | 22..=28 | :thursday => "Thanksgiving"
  12 | 25      | _         => "Christmas Day"
  _  | _       | _         => none
}

pub fn break_on(day: Int) -> Str? {
  date = try date_of(day)
  breaks(date.month, date.day)
}

table breaks(month: Int, day: Int) -> Str? {
  12    | 19..=31 => "Winter break"
  1     | 1..=3   => "Winter break"
  3     | 15..=21 => "Spring break"
  6..=7 | _       => "Summer break"
  8     | 1..=21  => "Summer break"
  _     | _       => none
}

pub fn game_on(day: Int) -> Str? {
  date = try date_of(day)
  games(date.month, week_of(date), weekday_of(day))
}

table games(month: Int, week: Int, weekday: Weekday) -> Str? {
  9..=11      | 2 or 4 | :saturday  => "Herons football"
  12 or 1..=3 | 2 or 4 | :saturday  => "Herons basketball"
  12 or 1..=3 | 1      | :wednesday => "Herons basketball"
  4..=5       | 2 or 4 | :saturday  => "Herons baseball"
  6..=8       | 2 or 4 | :saturday  => "Herons soccer"
  _           | _      | _          => none
}

// Work that closes a lot. It starts at the hour `starts`, and goes on for `hours`.
table Work     | lot: Lot     | reason: Str       | starts: Int | hours: Int {
  commencement | :field_house | "Commencement"    | 6           | 14
  move_in      | :maple       | "Move-in weekend" | 7           | 59
  market       | :library     | "Farmers' market" | 5           | 9
  crane        | :science     | "Crane lift"      | 13          | 28
  river_wall   | :riverside   | "River wall work" | 6           | 12
  washing      | :garage      | "Deck washing"    | 22          | 8
}

table works(month: Int, week: Int, weekday: Weekday) -> Work? {
  5 | 3 | :saturday  => :commencement
  8 | 3 | :friday    => :move_in
  _ | 1 | :sunday    => :market
  _ | 3 | :wednesday => :crane
  _ | 2 | :thursday  => :river_wall
  _ | 4 | :friday    => :washing
  _ | _ | _          => none
}

pub data Closure { lot: Lot, reason: Text, span: Span }

// Every closure is over by the end of this many days after the one that it starts on.
const most_days_closed = 2

pub fn closure_starting(day: Int) -> Closure? {
  claim if result is some(closure) {
    day * day_length <= closure.span.from < (day + 1) * day_length
      and closure.span.until <= (day + 1 + most_days_closed) * day_length
  }

  date = try date_of(day)
  work = try works(date.month, week_of(date), weekday_of(day))
  from = day * day_length + work.starts * hour
  Closure {
    lot: work.lot,
    reason: work.reason,
    span: Span { from, until: from + work.hours * hour },
  }
}

// Whether the closure shuts the lot at any minute from `first` to `last`.
pub fn Closure.shuts(self, lot: Lot, first: Int, last: Int) -> Bool {
  @lot == lot and @span.from <= last and first < @span.until
}

spec fn is_planned(closure: Closure) -> Bool {
  any day: DayNumber { closure_starting(day) == closure }
}

pub fn closures(lot: Lot, first: Int, last: Int) -> List<Closure> {
  claim every closure in result { closure.shuts(lot, first, last) and is_planned(closure) }

  // None is missed, however long ago it began.
  claim every day: DayNumber {
    if closure_starting(day) is some(closure) and closure.shuts(lot, first, last) {
      result.has(closure)
    }
  }

  var found = List<Closure>()
  for day in day_of(first) - most_days_closed..=day_of(last) {
    if closure_starting(day) is some(closure) and closure.shuts(lot, first, last) {
      found.push(closure)
    }
  }

  found
}
