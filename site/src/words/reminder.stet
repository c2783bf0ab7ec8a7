// An iCalendar file, which puts the move-by time in the driver's own calendar.
import ../rules/alternatives { Alternative }
import ../rules/clock { date_at, time_at }
import ../rules/lot { Lot }
import ./times { clock_text }

const minutes_of_warning = 15

// The time has no zone, so a calendar reads it by the clock on the wall, as the signs do.
fn local_stamp(minute: Int) -> Text {
  of_day = time_at(minute)
  "{"{date_at(minute)}".replace("-", "")}T{of_day.hour.zero_pad(2)}{of_day.minute.zero_pad(2)}00"
}

pub fn reminder(lot: Lot, move_by: Int, next: Alternative?, made_at: Moment) -> Text {
  var lines: List<Text> = [
    "BEGIN:VCALENDAR",
    "VERSION:2.0",
    "PRODID:-//Can I Park Here Now//EN",
    "BEGIN:VEVENT",
    "UID:can-i-park-here-now-{lot.name}-{move_by}",
    "DTSTAMP:{local_stamp(made_at.ms().floor_div(60_000))}Z",
    "DTSTART:{local_stamp(move_by)}",
    "SUMMARY:Move your car from the {lot.title} lot by {clock_text(move_by)}",
  ]
  if next is some(place) {
    lines.push("DESCRIPTION:The {place.lot.title} lot will take it from then.")
  }

  lines.append([
    "BEGIN:VALARM",
    "ACTION:DISPLAY",
    "DESCRIPTION:Move your car",
    "TRIGGER:-PT{minutes_of_warning}M",
    "END:VALARM",
    "END:VEVENT",
    "END:VCALENDAR",
  ])

  lines.join("\r\n") + "\r\n"
}
