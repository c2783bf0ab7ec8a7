// What the driver has entered so far, which may be unfinished, and the question that it makes. The
// signs aren't part of a form, so that replacing one can't lose them.
import time { Date, TimeOfDay }
import ./clock { Stay, date_at, day_length, hour, longest_stay, minute_at, time_at }
import ./lot { Lot }
import ./question { Question }
import ./sign { Permit }
import ./survey { Survey }

// A date field and a time field, either of which may be empty.
pub data Entry { date: Date?, time: TimeOfDay? }

pub fn Entry.of(minute: Int) -> Entry { Entry { date: date_at(minute), time: time_at(minute) } }

// A year that's being typed passes through 2, 20 and 202, and none of those counts as finished.
pub fn Entry.minute(self) -> Int? {
  date = try @date
  if not 2000 <= date.year <= 2999 { return none }
  minute_at(date, try @time)
}

pub type Arrival = now | at(Entry)
pub type Return = after(minutes: Int) | at(Entry)

// `a_day_behind` is a return that would make sense a day later, as 1 AM does when it's 10 PM.
pub type Mistake = no_arrival | no_return | a_day_behind | return_first | too_long

pub type Reading = asks(Question) | mistake(Mistake)

pub data Form { lot: Lot, permit: Permit, arrival: Arrival = :now, back: Return = :after(2 * hour) }

pub fn Form.asking(question: Question) -> Form {
  Form {
    lot: question.lot,
    permit: question.permit,
    arrival: :at(Entry.of(question.stay.arrive)),
    back: :at(Entry.of(question.stay.back)),
  }
}

pub fn Form.arrival_entry(self, now: Int) -> Entry {
  match @arrival {
    :now => Entry.of(now)
    :at(entry) => entry
  }
}

pub fn Form.return_entry(self, now: Int) -> Entry {
  match (@back, @arrival_entry(now).minute()) {
    (:at(entry), _) => entry
    (:after(minutes), some(arrive)) => Entry.of(arrive + minutes)
    (:after(_), none) => Entry { date: none, time: none }
  }
}

// Asks about another day, at the same time of day and for as long.
pub fn Form.move_to_day(edit self, day: Int, now: Int) {
  // Only the times matter here, so any signs will do.
  if @read(Survey {}, now) is :asks(question) {
    @back = :after(question.stay.back - question.stay.arrive)
  }

  @arrival = :at(Entry { ..@arrival_entry(now), date: date_at(day * day_length) })
}

// An unfinished form asks nothing, so that no answer is given for times that aren't the driver's.
pub fn Form.read(self, survey: Survey, now: Int) -> Reading {
  claim if result is :asks(question) {
    question.lot == @lot
      and question.survey == survey
      and question.permit == @permit
      and @arrival_entry(now).minute() == question.stay.arrive
      and @return_entry(now).minute() == question.stay.back
  }

  // Any stay from a minute to seven days gets an answer.
  claim if @arrival_entry(now).minute() is some(from) and @return_entry(now).minute() is some(to) {
    (result is :asks(_)) == (0 < to - from <= 7 * 24 * 60)
  }

  arrive = @arrival_entry(now).minute() else return :mistake(:no_arrival)
  back = @return_entry(now).minute() else return :mistake(:no_return)
  if back <= arrive - day_length { return :mistake(:return_first) }
  if back <= arrive { return :mistake(:a_day_behind) }
  if back > arrive + longest_stay { return :mistake(:too_long) }

  stay = Stay { arrive, back }
  :asks(Question { lot: @lot, survey, permit: @permit, stay })
}
