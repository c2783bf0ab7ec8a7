// Campus time is what the clock on the wall shows. A minute is a count of minutes since 1970 began
// on that clock, and a day is a count of days, so midnight needs no special treatment.
import time { Date, TimeOfDay }

pub const hour = 60
pub const day_length = 24 * hour

// The longest stay that the page will work through.
pub const longest_stay = 7 * day_length

// The minutes that the clocks skip when they go forward from `from` to `until`. Most weeks have
// none.
pub data Gap { from: Int = 0, until: Int = 0 } where from <= until

pub fn Gap.has(self, minute: Int) -> Bool { @from <= minute < @until }

// What the clock shows once this many real minutes have passed since it showed `start`.
pub fn Gap.later(self, start: Int, minutes: Int) -> Int {
  start + minutes + if start < @from <= start + minutes { @until - @from } else { 0 }
}

// The last minute before this one that the clock shows.
pub fn Gap.minute_before(self, minute: Int) -> Int {
  claim result < minute and not @has(result)
  claim every between in result + 1..minute { @has(between) }

  if @has(minute - 1) { @from - 1 } else { minute - 1 }
}

// A car is in its space at every minute from `arrive` to `back`, including both.
pub data Stay { arrive: Int, back: Int, gap: Gap = Gap {} }
  where arrive < back <= arrive + longest_stay and not gap.has(arrive) and not gap.has(back)

pub fn Stay.length(self) -> Int {
  claim @gap.later(@arrive, result) == @back

  @back - @arrive - if @arrive < @gap.from <= @back { @gap.until - @gap.from } else { 0 }
}

// The minutes from `from` up to `until`, which is the first one outside the span.
pub data Span { from: Int, until: Int }

pub fn Span.has(self, minute: Int) -> Bool { @from <= minute < @until }

pub fn day_of(minute: Int) -> Int {
  claim result * day_length <= minute < (result + 1) * day_length

  minute.floor_div(day_length)
}

pub fn minute_at(date: Date, of_day: TimeOfDay) -> Int {
  date.day_number() * day_length + of_day.hour * hour + of_day.minute
}

pub fn date_at(minute: Int) -> Date {
  claim result.day_number() == day_of(minute)

  Date.from_day_number(day_of(minute))
}

pub fn time_at(minute: Int) -> TimeOfDay {
  claim result.hour * hour + result.minute == minute.floor_mod(day_length)

  TimeOfDay.from_ms_since_midnight(minute.floor_mod(day_length) * 60_000)
}

pub type Weekday = monday | tuesday | wednesday | thursday | friday | saturday | sunday

// January 1, 1970 was a Thursday.
pub fn weekday_of(day: Int) -> Weekday { Weekday.all[(day + 3).floor_mod(7)] }
