// What the driver has entered so far, which may be unfinished, and the question that it makes. The
// signs aren't part of a form, so that replacing one can't lose them.
import time { Date, TimeOfDay }
import ./clock { Gap, Stay, date_at, day_length, hour, longest_stay, minute_at, time_at }
import ./lot { Lot }
import ./question { Question }
import ./sign { Permit }
import ./survey { Survey }

// A date field and a time field, either of which may be empty.
pub data Entry { date: Date?, time: TimeOfDay? }

pub fn Entry.of(minute: Int) -> Entry { Entry { date: date_at(minute), time: time_at(minute) } }

// A year that's being typed passes through 2, 20 and 202, and none of those counts as finished.
pub fn Entry.minute(self) -> Int? {
  date = try @date
  if not 2000 <= date.year <= 2999 { return none }
  minute_at(date, try @time)
}

pub type Arrival = now | at(Entry)
pub type Return = after(minutes: Int) | at(Entry)

// `a_day_behind` is a return that would make sense a day later, as 1 AM does when it's 10 PM.
pub type Mistake = no_arrival | no_return | a_day_behind | return_first | too_long | skipped

pub type Reading = asks(Question) | mistake(Mistake)

pub data Form { lot: Lot, permit: Permit, arrival: Arrival = :now, back: Return = :after(2 * hour) }

pub fn Form.asking(question: Question) -> Form {
  Form {
    lot: question.lot,
    permit: question.permit,
    arrival: :at(Entry.of(question.stay.arrive)),
    back: :at(Entry.of(question.stay.back)),
  }
}

pub fn Form.arrival_entry(self, now: Int) -> Entry {
  match @arrival {
    :now => Entry.of(now)
    :at(entry) => entry
  }
}

pub fn Form.return_entry(self, now: Int, gap: Gap) -> Entry {
  match (@back, @arrival_entry(now).minute()) {
    (:at(entry), _) => entry
    (:after(minutes), some(arrive)) => Entry.of(gap.later(arrive, minutes))
    (:after(_), none) => Entry { date: none, time: none }
  }
}

// Asks about another day, at the same time of day and for as long.
pub fn Form.move_to_day(edit self, day: Int, now: Int, gap: Gap) {
  // Only the times matter here, so any signs will do.
  if @read(Survey {}, now, gap) is :asks(question) { @back = :after(question.stay.length()) }

  @arrival = :at(Entry { ..@arrival_entry(now), date: date_at(day * day_length) })
}

// An unfinished form asks nothing, so that no answer is given for times that aren't the driver's.
pub fn Form.read(self, survey: Survey, now: Int, gap: Gap) -> Reading {
  claim if result is :asks(question) {
    question.lot == @lot
      and question.survey == survey
      and question.permit == @permit
      and @arrival_entry(now).minute() == question.stay.arrive
      and @return_entry(now, gap).minute() == question.stay.back
      and question.stay.gap == gap
  }

  claim if result is :asks(question) and @back is :after(minutes) {
    question.stay.back == gap.later(question.stay.arrive, minutes)
  }

  // Any stay from a minute to seven days gets an answer, if the clock shows both its ends.
  claim if @arrival_entry(now).minute() is some(from)
      and @return_entry(now, gap).minute() is some(to) {
    (result is :asks(_)) == (0 < to - from <= 7 * 24 * 60 and not gap.has(from) and not gap.has(to))
  }

  arrive = @arrival_entry(now).minute() else return :mistake(:no_arrival)
  back = @return_entry(now, gap).minute() else return :mistake(:no_return)
  if gap.has(arrive) or gap.has(back) { return :mistake(:skipped) }
  if back <= arrive - day_length { return :mistake(:return_first) }
  if back <= arrive { return :mistake(:a_day_behind) }
  if back > arrive + longest_stay { return :mistake(:too_long) }

  stay = Stay { arrive, back, gap }
  :asks(Question { lot: @lot, survey, permit: @permit, stay })
}
