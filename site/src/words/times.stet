// Times, lengths of time and money, as the page writes them. The campus and its signs are American,
// so these don't follow the reader's locale.
import time { month_names }
import ../rules/clock { Weekday, date_at, day_length, day_of, hour, time_at, weekday_of }

pub fn clock_text(minute: Int) -> Text {
  of_day = time_at(minute)
  "{on_dial(of_day.hour)}:{of_day.minute.zero_pad(2)} {half_of_day(of_day.hour)}"
}

pub fn hour_text(of_day: Int) -> Text { "{on_dial(of_day)} {half_of_day(of_day)}" }

fn on_dial(of_day: Int) -> Int { (of_day + 11) % 12 + 1 }

fn half_of_day(of_day: Int) -> Str {
  if of_day % 24 < 12 { "AM" } else { "PM" }
}

pub fn weekday_text(minute: Int) -> Str { short_name(weekday_of(day_of(minute))) }

table short_name(weekday: Weekday) -> Str {
  :monday    => "Mon"
  :tuesday   => "Tue"
  :wednesday => "Wed"
  :thursday  => "Thu"
  :friday    => "Fri"
  :saturday  => "Sat"
  :sunday    => "Sun"
}

pub fn date_text(minute: Int) -> Text {
  date = date_at(minute)
  "{weekday_text(minute)}, {month_names[date.month - 1][..3]} {date.day}"
}

// Names the day as it would be said at the minute `now`.
pub fn day_text(minute: Int, now: Int) -> Text {
  match day_of(minute) - day_of(now) {
    0 => "today"
    1 => "tomorrow"
    -1 => "yesterday"
    -300..=300 => "on {date_text(minute)}"
    else => "on {date_text(minute)}, {date_at(minute).year}"
  }
}

pub fn moment_text(minute: Int, now: Int) -> Text { "{clock_text(minute)} {day_text(minute, now)}" }

pub fn length_text(minutes: Int) -> Text {
  var units = List<Text>()
  if minutes >= day_length { units.push((minutes / day_length).with_noun("day", "days")) }
  if minutes % day_length >= hour { units.push("{minutes % day_length / hour} hr") }
  if minutes % hour > 0 or minutes == 0 { units.push("{minutes % hour} min") }
  units.join(" ")
}

pub fn money_text(cents: Int) -> Text { "${cents / 100}.{(cents % 100).zero_pad(2)}" }

pub fn price_text(cents: Int) -> Text {
  if cents == 0 { "Free" } else { money_text(cents) }
}
