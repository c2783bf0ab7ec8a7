// What a driver asks, and the pole that the answer is read from.
import time { DayNumber }
import ./calendar
import ./clock { Span, Stay, longest_stay }
import ./lot { Lot }
import ./pole { Parked }
import ./sign { Permit, Plate, Sign, closure_sign, usual_plates }
import ./verdict { Verdict, judge, may_stay }

// `notice` is a paper closure notice that the driver has found on the pole.
pub data Question { lot: Lot, plates: List<Plate>, notice: Span?, permit: Permit, stay: Stay }

pub const notice_title = "Paper notice"

// Whether the campus calendar has the lot closed at this minute.
pub spec fn is_shut(lot: Lot, minute: Int) -> Bool {
  any day: DayNumber {
    calendar.closure_starting(day) is some(closure)
      and closure.lot == lot
      and closure.span.has(minute)
  }
}

// The calendar's closures go on the pole whether or not the driver has seen them. They're posted
// as far ahead as the longest stay.
pub fn Question.car(self) -> Parked {
  claim result.permit == @permit and result.since == @stay.arrive
  claim every plate in @plates { result.signs.has(plate.sign()) }

  posted = calendar.closures(@lot, @stay.arrive, @stay.arrive + longest_stay)
  var signs = posted.map(closure => closure_sign(closure.reason, closure.span))
  if @notice is some(span) { signs.push(closure_sign(notice_title, span)) }
  signs.extend(@plates.map(plate => plate.sign()))
  Parked { signs, permit: @permit, since: @stay.arrive }
}

pub fn Question.answer(self) -> Verdict {
  claim (result is :yes | :pay(_)) == may_stay(@car(), @stay.back)

  // Whatever her permit, a driver is never told that she may be in a lot while it's closed.
  claim if result.last_minute(@stay.back) is some(last) {
    every minute in @stay.arrive..=last {
      not is_shut(@lot, minute) and not (@notice is some(span) and span.has(minute))
    }
  }

  // If the lot is closed when she has to be gone, that's the reason she's given.
  claim if result is :no(sign) and is_shut(@lot, @stay.arrive) { sign.rule == :closed }
  claim if result is :move(last, sign, _) and is_shut(@lot, last + 1) { sign.rule == :closed }

  judge(@car(), @stay.back)
}

// The same driver in another lot, which is taken to have its usual signs.
pub fn Question.in_lot(self, lot: Lot, stay: Stay) -> Question {
  Question { lot, plates: usual_plates(lot), notice: none, permit: @permit, stay }
}
