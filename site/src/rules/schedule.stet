// When a sign is in force.
import time { DayNumber }
import ./calendar
import ./clock { Span, day_length, day_of, hour, weekday_of }

pub type Days =
  | every_day
  | work_days
  | class_days
  | shop_days
  | weekends
  | tuesdays
  | game_days
  | game_eves

pub fn Days.include(self, day: DayNumber) -> Bool {
  weekday = weekday_of(day)
  is_weekend = weekday is :saturday | :sunday
  match self {
    :every_day => true
    :work_days => not is_weekend and not is_holiday(day)
    :class_days => not is_weekend and not is_holiday(day) and calendar.break_on(day) is none
    :shop_days => weekday != :sunday and not is_holiday(day)
    :weekends => is_weekend
    :tuesdays => weekday == :tuesday
    :game_days => calendar.game_on(day) is not none
    :game_eves => calendar.game_on(day + 1) is not none
  }
}

fn is_holiday(day: Int) -> Bool { calendar.holiday_on(day) is not none }

// The hours on a sign. If `until` is the earlier, they run past midnight, and belong to the day on
// which they began.
pub data Hours { from: Int, until: Int } where 0 <= from < 24 and 0 < until <= 24 and from != until

pub const all_day = Hours { from: 0, until: 24 }

// The minutes that these hours cover when they begin on `day`.
pub fn Hours.on(self, day: DayNumber) -> Span {
  last_day = if @until < @from { day + 1 } else { day }
  Span { from: day * day_length + @from * hour, until: last_day * day_length + @until * hour }
}

pub type Schedule = repeating(days: Days, hours: Hours) | once(Span)

pub fn Schedule.covers(self, minute: Int) -> Bool {
  // Looking at just today and yesterday misses nothing.
  claim if self is :repeating(days, hours) {
    result == any day: DayNumber { days.include(day) and hours.on(day).has(minute) }
  }

  claim if self is :once(span) { result == (span.from <= minute < span.until) }

  match self {
    :once(span) => span.has(minute)
    :repeating(days, hours) => {
      today = day_of(minute)
      (hours.on(today).has(minute) and days.include(today))
        or (hours.on(today - 1).has(minute) and days.include(today - 1))
    }
  }
}
