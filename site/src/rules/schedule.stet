// When a sign is in force.
import ./calendar
import ./clock { Span, day_length, day_of, hour, weekday_of }

pub type Days =
  | every_day
  | work_days
  | class_days
  | shop_days
  | weekends
  | tuesdays
  | game_days
  | game_eves

pub fn Days.include(self, day: Int) -> Bool {
  weekday = weekday_of(day)
  is_weekend = weekday is :saturday | :sunday
  match self {
    :every_day => true
    :work_days => not is_weekend and not is_holiday(day)
    :class_days => not is_weekend and not is_holiday(day) and calendar.break_on(day) is none
    :shop_days => weekday != :sunday and not is_holiday(day)
    :weekends => is_weekend
    :tuesdays => weekday == :tuesday
    :game_days => calendar.game_on(day) is not none
    :game_eves => calendar.game_on(day + 1) is not none
  }
}

fn is_holiday(day: Int) -> Bool { calendar.holiday_on(day) is not none }

// The hours on a sign. If `until` is the earlier, they run past midnight, and belong to the day on
// which they began.
pub data Hours { from: Int, until: Int } where 0 <= from < 24 and 0 < until <= 24 and from != until

pub const all_day = Hours { from: 0, until: 24 }

// Whether the hours that begin on `day` cover this minute.
spec fn spans(hours: Hours, day: Int, minute: Int) -> Bool {
  last_day = if hours.until < hours.from { day + 1 } else { day }
  day * day_length + hours.from * hour <= minute < last_day * day_length + hours.until * hour
}

pub type Schedule = repeating(days: Days, hours: Hours) | once(Span)

pub fn Schedule.covers(self, minute: Int) -> Bool {
  // Looking at just today and yesterday misses nothing.
  claim if self is :repeating(days, hours) {
    result == any day: Int { spans(hours, day, minute) and days.include(day) }
  }

  claim if self is :once(span) { result == (span.from <= minute < span.until) }

  match self {
    :once(span) => span.has(minute)
    :repeating(days, hours) => {
      (today, this_hour) = (day_of(minute), minute.floor_mod(day_length) / hour)
      if hours.from < hours.until {
        return hours.from <= this_hour < hours.until and days.include(today)
      }

      if this_hour < hours.until { return days.include(today - 1) }
      this_hour >= hours.from and days.include(today)
    }
  }
}
