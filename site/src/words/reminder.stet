// iCalendar files, which put the move-by time or a plan's moves in the driver's own calendar.
import time { Date }
import ../rules/alternatives { Alternative }
import ../rules/clock { date_at, time_at }
import ../rules/lot { Lot }
import ../rules/plan { Part }
import ./times { clock_text }

const minutes_of_warning = 15

// The minute that a calendar takes a stamp such as 20270313T055900 to mean.
spec fn read_stamp(stamp: [u8]) -> Int? {
  if stamp.size != 15 or stamp[8] != 'T' or stamp[13..] != "00".bytes { return none }
  date = try Date.of(try stamp[..4].to_int(), try stamp[4..6].to_int(), try stamp[6..8].to_int())
  date.day_number() * 1440 + (try stamp[9..11].to_int()) * 60 + (try stamp[11..13].to_int())
}

// The time has no zone, so a calendar reads it by the clock on the wall, as the signs do.
fn local_stamp(minute: Int) -> Text {
  claim read_stamp(result) == minute

  (date, of_day) = (date_at(minute), time_at(minute))
  (year, month, day) = (date.year.zero_pad(4), date.month.zero_pad(2), date.day.zero_pad(2))
  (hours, minutes) = (of_day.hour.zero_pad(2), of_day.minute.zero_pad(2))
  stamp = "{year}{month}{day}T{hours}{minutes}00"

  // Each part sits where a calendar looks for it, and reads back as its number.
  prove stamp.bytes[..4] == year.bytes
    and stamp.bytes[4..6] == month.bytes
    and stamp.bytes[6..8] == day.bytes
  prove stamp.bytes[9..11] == hours.bytes and stamp.bytes[11..13] == minutes.bytes
  prove year.to_int() == date.year and month.to_int() == date.month and day.to_int() == date.day
  prove hours.to_int() == of_day.hour and minutes.to_int() == of_day.minute
  prove Date.of(date.year, date.month, date.day) == date
  stamp
}

// Whether one of the lines starts an event at this minute.
spec fn has_start(lines: [Text], minute: Int) -> Bool {
  any line in lines {
    line.starts_with("DTSTART:") and read_stamp(line.bytes[8..]) == minute
  }
}

pub fn reminder(lot: Lot, move_by: Int, next: Alternative?, made_at: Moment) -> Text {
  reminder_lines(lot, move_by, next, made_at).join("\r\n") + "\r\n"
}

fn reminder_lines(lot: Lot, move_by: Int, next: Alternative?, made_at: Moment) -> List<Text> {
  claim has_start(result, move_by)

  var words: List<Text> = [
    "SUMMARY:Move your car from the {lot.title} lot by {clock_text(move_by)}",
  ]
  if next is some(place) {
    words.push("DESCRIPTION:The {place.lot.title} lot will take it from then.")
  }

  calendar_lines(event_lines(lot.name, move_by, words, made_at))
}

pub fn plan_reminders(parts: [Part], made_at: Moment) -> Text {
  plan_lines(parts, made_at).join("\r\n") + "\r\n"
}

fn plan_lines(parts: [Part], made_at: Moment) -> List<Text> {
  claim every i in 1..parts.size { has_start(result, parts[i].stay.arrive) }

  var events = List<Text>()
  for i in 1..parts.size {
    (from, to) = (parts[i - 1].lot, parts[i].lot)
    summary = "SUMMARY:Move your car from the {from.title} lot to the {to.title} lot"
    events.append(event_lines("{from.name}-{to.name}", parts[i].stay.arrive, [summary], made_at))
  }

  calendar_lines(events)
}

fn calendar_lines(events: [Text]) -> List<Text> {
  var lines: List<Text> = ["BEGIN:VCALENDAR", "VERSION:2.0", "PRODID:-//Can I Park Here Now//EN"]
  lines.extend(events)
  lines.push("END:VCALENDAR")
  lines
}

// A calendar takes two events with the same `name` and `start` for one.
fn event_lines(name: Str, start: Int, words: [Text], made_at: Moment) -> List<Text> {
  claim has_start(result, start)

  var lines: List<Text> = [
    "BEGIN:VEVENT",
    "UID:can-i-park-here-now-{name}-{start}",
    "DTSTAMP:{local_stamp(made_at.ms().floor_div(60_000))}Z",
    "DTSTART:{local_stamp(start)}",
  ]
  lines.extend(words)
  lines.append([
    "BEGIN:VALARM",
    "ACTION:DISPLAY",
    "DESCRIPTION:Move your car",
    "TRIGGER:-PT{minutes_of_warning}M",
    "END:VALARM",
    "END:VEVENT",
  ])

  lines
}
