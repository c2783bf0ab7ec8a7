// Finds the other lots that will take the car for the rest of its stay.
import ./clock { Stay }
import ./lot { Lot }
import ./pole { Car, breaks, is_allowed }
import ./question { Question, is_shut }
import ./verdict { Bill, Verdict, is_owed, may_stay }

pub data Alternative { key lot: Lot, stay: Stay, bill: Bill? }

// The part of a stay that has to be spent elsewhere. It begins at the move-by time itself, so the
// car has somewhere to be at every minute.
pub fn rest_of(stay: Stay, verdict: Verdict) -> Stay? {
  match verdict {
    :yes | :pay(_) => none
    :move(last, _, _) => Stay { ..stay, arrive: last }
    :no(_) => stay
  }
}

// Whether the lot's signs allow every minute of the stay.
spec fn takes(lot: Lot, question: Question, stay: Stay) -> Bool {
  may_stay(question.in_lot(lot, stay).car(), stay.back)
}

spec fn is_valid(found: Alternative, question: Question) -> Bool {
  opaque

  found.lot != question.lot
    and takes(found.lot, question, found.stay)
    and is_owed(found.bill, question.in_lot(found.lot, found.stay).car(), found.stay.back)
    and every minute in found.stay.arrive..=found.stay.back {
      not is_shut(found.lot, question.survey, minute)
    }
}

fn offer(question: Question, lot: Lot, stay: Stay) -> Alternative? {
  claim (result is not none) == (lot != question.lot and takes(lot, question, stay))
  claim if result is some(found) {
    found.lot == lot and found.stay == stay and is_valid(found, question)
  }

  if lot == question.lot { return none }
  verdict = question.in_lot(lot, stay).answer()
  if verdict is :yes | :pay(_) { Alternative { lot, stay, bill: verdict.bill() } } else { none }
}

// The other lots that allow every minute of `stay`, nearest first.
pub fn alternatives(question: Question, stay: Stay) -> List<Alternative> {
  claim every found in result { found.stay == stay and is_valid(found, question) }
  claim every lot in Lot.all {
    if lot != question.lot and takes(lot, question, stay) { result.any(found => found.lot == lot) }
  }

  claim every i in 1..result.size {
    question.lot.meters_to(result[i - 1].lot) <= question.lot.meters_to(result[i].lot)
  }

  Lot.all
    .filter_map(lot => offer(question, lot, stay))
    .sorted_by(found => question.lot.meters_to(found.lot))
}

// Where to go when `verdict` has cut the question's stay short.
pub fn places_to_move(question: Question, verdict: Verdict) -> List<Alternative> {
  // Each is good from the moment that the car has to leave until the driver is back.
  claim every found in result {
    found.stay.arrive == (verdict.last_minute(question.stay.back) else question.stay.arrive)
      and found.stay.back == question.stay.back
      and is_valid(found, question)
  }

  claim if verdict is :no(_) { result == alternatives(question, question.stay) }
  claim if verdict is :move(last, _, _) {
    result == alternatives(question, Stay { ..question.stay, arrive: last })
  }

  rest = rest_of(question.stay, verdict) else return []
  alternatives(question, rest)
}

// The drive takes a few minutes, and that can't spoil an alternative: signs that allow a stay also
// allow one that begins later.
pub proof fn arriving_late_is_safe(question: Question, car: Car, later: Int, back: Int) {
  require car.timed_from == question.timed_from(car.since)
  require car.since <= later and may_stay(car, back)
  claim may_stay(Car { ..car, since: later, timed_from: question.timed_from(later) }, back)
}
