// How the clock on the wall follows real time. An instant is a count of minutes since 1970 began in
// UTC. Instants are never skipped or repeated, as the minutes on a clock's face are twice a year.
import time { Offset }
import ./clock { Gap, day_length, longest_stay }

// The clock is `before` minutes ahead of UTC until the instant `change`, and `after` from then on.
pub data Zone { before: Offset, change: Int, after: Offset }

// This is time enough for any stay and a day on each side, and too little for two changes.
const reach = longest_stay + 2 * day_length

// The zone over the days that follow `start`. `offset_at` says how far ahead the clock is.
pub fn zone_from(start: Int, offset_at: fn(Int) -> Int) -> Zone {
  (before, after) = (offset_at(start), offset_at(start + reach))
  var unchanged = start, changed = start + reach
  while before != after and changed - unchanged > 1 {
    middle = unchanged + (changed - unchanged) / 2
    if offset_at(middle) == before { unchanged = middle } else { changed = middle }
  }

  Zone { before, change: changed, after }
}

// The campus minute that the clock shows at this instant.
pub fn Zone.face(self, instant: Int) -> Int {
  instant + if instant < @change { @before } else { @after }
}

pub fn Zone.gap(self) -> Gap {
  // An i32 has every minute until the year 6000.
  claim every instant: i32 { not result.has(@face(instant)) }
  claim every minute: i32 {
    result.has(minute) or @face(minute - @before) == minute or @face(minute - @after) == minute
  }

  if @before < @after { Gap { from: @change + @before, until: @change + @after } } else { Gap {} }
}

// A driver who's "back in" some minutes is never back after the time that's checked for her. It's
// just that time, unless the clocks go back meanwhile.
pub proof fn back_in_is_real(zone: Zone, arrival: i32, minutes: u16) {
  spec checked = zone.gap().later(zone.face(arrival), minutes)
  claim zone.face(Int(arrival) + minutes) <= checked
  claim if zone.before <= zone.after { zone.face(Int(arrival) + minutes) == checked }
}

// The first instant after `start` at which the clock shows a time that's past `deadline`.
pub fn Zone.first_past(self, deadline: Int, start: Int) -> Int {
  require @face(start) <= deadline

  claim start < result and @face(result) > deadline
  claim every instant in start..result { @face(instant) <= deadline }

  if_unchanged = deadline + 1 - @before
  if start < @change and if_unchanged < @change { return if_unchanged }
  max(deadline + 1 - @after, @change)
}
