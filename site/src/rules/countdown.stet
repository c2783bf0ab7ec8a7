// The time that's left to a parked car.
import ./clock { Gap }
import ./question { Question, is_shut }
import ./verdict { Verdict, may_stay }
import ./zone { Zone }

// How many real minutes the car has after the instant `now`, or none once its time is up. A no
// leaves it no time at all.
pub fn minutes_left(verdict: Verdict, back: Int, zone: Zone, now: Int) -> Int? {
  deadline = try verdict.last_minute(back)
  if zone.face(now) > deadline { return none }
  zone.first_past(deadline, now) - 1 - now
}

// Whether she isn't overdue at this minute, and every minute so far has been allowed.
spec fn is_in_time(question: Question, minute: Int) -> Bool {
  minute <= question.stay.back and may_stay(question.car(), minute)
}

// This holds whatever the stay's gap and the device's zone are, and even if the clocks change.
pub proof fn countdown_ends_in_time(question: Question, zone: Zone, now: Int) {
  spec left = minutes_left(question.answer(), question.stay.back, zone, now)

  // She has every minute that it shows.
  claim if left is some(minutes) {
    minutes >= 0
      and every instant in now..=now + minutes { is_in_time(question, zone.face(instant)) }
  }

  // A driver who trusts it is never in a lot that's closed. When the clocks go back, they may
  // show a time before her arrival, and that's no part of the stay.
  claim if left is some(minutes) {
    every instant in now..=now + minutes {
      zone.face(instant) < question.stay.arrive
        or not is_shut(question.lot, question.survey, zone.face(instant))
    }
  }
}

// Whether the gap is empty, or is the zone's own, or has been left behind.
spec fn agrees(gap: Gap, zone: Zone, now: Int) -> Bool {
  gap.from == gap.until
    or (gap.from == zone.change + zone.before and gap.until == zone.change + zone.after)
    or gap.until <= now + min(zone.before, zone.after)
}

// If the stay and the device agree about the minutes that are skipped, it doesn't end early either.
pub proof fn countdown_is_exact(question: Question, zone: Zone, now: Int) {
  require question.stay.arrive <= zone.face(now) and agrees(question.stay.gap, zone, now)

  spec left = minutes_left(question.answer(), question.stay.back, zone, now)

  claim (left is not none) == is_in_time(question, zone.face(now))
  claim if left is some(minutes) { not is_in_time(question, zone.face(now + minutes + 1)) }

  if question.answer().last_minute(question.stay.back) is some(deadline) {
    if left is some(minutes) {
      prove zone.face(now + minutes + 1) > deadline and 0 <= minutes
    }
  }
}
