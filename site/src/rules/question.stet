// What a driver asks, and the pole that the answer is read from.
import time { DayNumber }
import ./calendar
import ./clock { Stay, longest_stay }
import ./lot { Lot }
import ./pole { Car, is_allowed, is_metered }
import ./sign { Permit, closure_sign }
import ./survey { Survey, is_closed }
import ./verdict { Verdict, is_owed, judge, may_stay }
import ./visit { Visit }

// `visit` is that of the tracked car, which may be in another lot.
pub data Question { lot: Lot, survey: Survey, permit: Permit, stay: Stay, visit: Visit? = none }

pub const notice_title = "Paper notice"

// Whether a paper notice or the campus calendar has the lot closed at this minute.
pub spec fn is_shut(lot: Lot, survey: Survey, minute: Int) -> Bool {
  is_closed(survey.at(lot), minute) or any day: DayNumber {
    calendar.closure_starting(day) is some(closure)
      and closure.lot == lot
      and closure.span.has(minute)
  }
}

// When time limits would count from, for a car that's said to come at `arrival`.
pub fn Question.timed_from(self, arrival: Int) -> Int {
  if @visit is some(visit) and visit.has(@lot, arrival) { visit.first } else { arrival }
}

// The calendar's closures go on the pole whether or not the driver has seen them. They're posted
// as far ahead as the longest stay.
pub fn Question.car(self) -> Car {
  claim result.permit == @permit and result.since == @stay.arrive and result.gap == @stay.gap
  claim result.timed_from == @timed_from(@stay.arrive)
  claim every plate in @survey.at(@lot).plates { result.signs.has(plate.sign()) }

  // Nothing else is hung there, so no sign that she hasn't seen can let her in.
  claim every sign in result.signs {
    sign.rule == :closed or @survey.at(@lot).plates.any(plate => plate.sign() == sign)
  }

  // It shows a closure just when the lot is shut, for as long as any stay could go on.
  claim every minute in @stay.arrive..=@stay.arrive + longest_stay {
    is_shut(@lot, @survey, minute)
      == any sign in result.signs { sign.rule == :closed and sign.schedule.covers(minute) }
  }

  seen = @survey.at(@lot)
  posted = calendar.closures(@lot, @stay.arrive, @stay.arrive + longest_stay)
  var signs = posted.map(closure => closure_sign(closure.reason, closure.span))
  signs.extend(seen.notices.map(span => closure_sign(notice_title, span)))
  signs.extend(seen.plates.map(plate => plate.sign()))
  timed_from = @timed_from(@stay.arrive)
  Car { signs, permit: @permit, since: @stay.arrive, timed_from, gap: @stay.gap }
}

pub fn Question.answer(self) -> Verdict {
  claim (result is :yes | :pay(_)) == may_stay(@car(), @stay.back)
  claim if result is :move(last, _, _) {
    last < @stay.back
      and not @stay.gap.has(last)
      and may_stay(@car(), last)
      and not may_stay(@car(), @stay.gap.later(last, 1))
  }

  claim if result.last_minute(@stay.back) is some(last) { is_owed(result.bill(), @car(), last) }

  // Whatever her permit, a driver is never told that she may be in a lot while it's closed.
  claim if result.last_minute(@stay.back) is some(last) {
    every minute in @stay.arrive..=last { not is_shut(@lot, @survey, minute) }
  }

  // If the lot is closed when she has to be gone, that's the reason she's given.
  claim if result is :no(sign) and is_shut(@lot, @survey, @stay.arrive) { sign.rule == :closed }
  claim if result is :move(last, sign, _) and is_shut(@lot, @survey, last + 1) {
    sign.rule == :closed
  }

  judge(@car(), @stay.back)
}

pub fn Question.in_lot(self, lot: Lot, stay: Stay) -> Question {
  claim result.lot == lot
    and result.stay == stay
    and result.permit == @permit
    and result.survey == @survey
    and result.visit == @visit

  Question { ..self, lot, stay }
}

// What's promised about arriving later is read from the pole as it's hung for the first arrival.
// That's safe: if she does come later and asks again, the new pole allows all that the first did.
pub proof fn asking_again_agrees(
  question: Question,
  later: Stay,
  first: Car,
  again: Car,
  minute: Int,
) {
  require first == question.car() and again == question.in_lot(question.lot, later).car()
  require question.stay.arrive <= later.arrive <= minute <= question.stay.arrive + longest_stay
  require is_allowed(Car { ..first, timed_from: question.timed_from(later.arrive) }, minute)

  claim is_allowed(again, minute)

  prove every sign in again.signs {
    if sign.rule == :closed { not sign.schedule.covers(minute) } else { first.signs.has(sign) }
  }

  prove every sign in first.signs { sign.rule == :closed or again.signs.has(sign) }
}

// The other way round, the new pole allows nothing that the first didn't, and has the same meters.
pub proof fn asking_again_adds_nothing(
  question: Question,
  later: Stay,
  first: Car,
  again: Car,
  minute: Int,
) {
  require first == question.car() and again == question.in_lot(question.lot, later).car()
  require question.stay.arrive <= later.arrive <= minute <= question.stay.arrive + longest_stay
  require later.gap == question.stay.gap

  claim if is_allowed(again, minute) {
    is_allowed(Car { ..first, timed_from: question.timed_from(later.arrive) }, minute)
  }

  claim is_metered(again, minute) == is_metered(first, minute)

  prove every sign in first.signs { sign.rule == :closed or again.signs.has(sign) }
  prove every sign in again.signs { sign.rule == :closed or first.signs.has(sign) }
  prove if is_allowed(again, minute) {
    every sign in first.signs {
      if sign.rule == :closed { not sign.schedule.covers(minute) }
    }
  }
}
