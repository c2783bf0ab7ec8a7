// An iCalendar file, which puts the move-by time in the driver's own calendar.
import time { Date }
import ../rules/alternatives { Alternative }
import ../rules/clock { date_at, time_at }
import ../rules/lot { Lot }
import ./times { clock_text }

const minutes_of_warning = 15

// The minute that a calendar takes a stamp such as 20270313T055900 to mean.
spec fn read_stamp(stamp: [u8]) -> Int? {
  if stamp.size != 15 or stamp[8] != 'T' or stamp[13..] != "00".bytes { return none }
  date = try Date.of(try stamp[..4].to_int(), try stamp[4..6].to_int(), try stamp[6..8].to_int())
  date.day_number() * 1440 + (try stamp[9..11].to_int()) * 60 + (try stamp[11..13].to_int())
}

// The time has no zone, so a calendar reads it by the clock on the wall, as the signs do.
fn local_stamp(minute: Int) -> Text {
  claim read_stamp(result) == minute

  (date, of_day) = (date_at(minute), time_at(minute))
  (year, month, day) = (date.year.zero_pad(4), date.month.zero_pad(2), date.day.zero_pad(2))
  (hours, minutes) = (of_day.hour.zero_pad(2), of_day.minute.zero_pad(2))
  stamp = "{year}{month}{day}T{hours}{minutes}00"

  // Each part sits where a calendar looks for it, and reads back as its number.
  prove stamp.bytes[..4] == year.bytes
    and stamp.bytes[4..6] == month.bytes
    and stamp.bytes[6..8] == day.bytes
  prove stamp.bytes[9..11] == hours.bytes and stamp.bytes[11..13] == minutes.bytes
  prove year.to_int() == date.year and month.to_int() == date.month and day.to_int() == date.day
  prove hours.to_int() == of_day.hour and minutes.to_int() == of_day.minute
  prove Date.of(date.year, date.month, date.day) == date
  stamp
}

pub fn reminder(lot: Lot, move_by: Int, next: Alternative?, made_at: Moment) -> Text {
  reminder_lines(lot, move_by, next, made_at).join("\r\n") + "\r\n"
}

fn reminder_lines(lot: Lot, move_by: Int, next: Alternative?, made_at: Moment) -> List<Text> {
  claim any line in result {
    line.starts_with("DTSTART:") and read_stamp(line.bytes[8..]) == move_by
  }

  var lines: List<Text> = [
    "BEGIN:VCALENDAR",
    "VERSION:2.0",
    "PRODID:-//Can I Park Here Now//EN",
    "BEGIN:VEVENT",
    "UID:can-i-park-here-now-{lot.name}-{move_by}",
    "DTSTAMP:{local_stamp(made_at.ms().floor_div(60_000))}Z",
    "DTSTART:{local_stamp(move_by)}",
    "SUMMARY:Move your car from the {lot.title} lot by {clock_text(move_by)}",
  ]
  if next is some(place) {
    lines.push("DESCRIPTION:The {place.lot.title} lot will take it from then.")
  }

  lines.append([
    "BEGIN:VALARM",
    "ACTION:DISPLAY",
    "DESCRIPTION:Move your car",
    "TRIGGER:-PT{minutes_of_warning}M",
    "END:VALARM",
    "END:VEVENT",
    "END:VCALENDAR",
  ])

  lines
}
