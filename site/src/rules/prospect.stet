// What one lot would say to every part of a stay. A week has over 200,000 parts that a plan could
// use, which is too many to ask about one at a time, so the pole is read just once.
import ./clock { Stay }
import ./lot { Lot }
import ./pole { Car, is_allowed, is_metered }
import ./question { Question, asking_again_adds_nothing, asking_again_agrees }
import ./verdict { Bill, is_owed, may_stay }

// A part runs from one of the `stops` to a later one. If it begins at stop `i`, it has to end
// before the minute `barred[i]`. `metered[i]` counts the metered minutes from the arrival to that
// stop.
pub data Prospect { barred: List<Int>, metered: List<Int> }

// Whether the stops go from the arrival to the return, in order.
pub spec fn divides(stops: [Int], stay: Stay) -> Bool {
  stops.size >= 2
    and stops[0] == stay.arrive
    and stops[stops.size - 1] == stay.back
    and every j in 0..stops.size {
      every i in 0..j { stops[i] < stops[j] }
    }
}

// Whether `barred` is the first minute that's forbidden to a car that comes at `stop`, or is past
// the return.
spec fn is_barred(question: Question, car: Car, stop: Int, barred: Int) -> Bool {
  timed = Car { ..car, timed_from: question.timed_from(stop) }
  stop <= barred
    and (every minute in stop..barred { is_allowed(timed, minute) })
    and (barred > question.stay.back or not is_allowed(timed, barred))
}

spec fn metered_between(car: Car, from: Int, until: Int) -> Int {
  range_list(from, until).count(minute => is_metered(car, minute))
}

pub spec fn describes(prospect: Prospect, question: Question, lot: Lot, stops: [Int]) -> Bool {
  opaque

  there = question.in_lot(lot, question.stay)
  car = there.car()
  there.car() returns _
    and prospect.barred.size == stops.size
    and prospect.metered.size == stops.size
    and every i in 0..stops.size {
      is_barred(there, car, stops[i], prospect.barred[i])
        and prospect.metered[i] == metered_between(car, car.since, stops[i])
    }
}

pub fn prospect_of(question: Question, lot: Lot, stops: [Int]) -> Prospect {
  proved require divides(stops, question.stay)
  claim describes(result, question, lot, stops)
  claim result.barred.size == stops.size and result.metered.size == stops.size

  there = question.in_lot(lot, question.stay)
  car = there.car()
  Prospect { barred: barred_after(there, car, stops), metered: metered_by(car, stops) }
}

fn barred_after(question: Question, car: Car, stops: [Int]) -> List<Int> {
  proved require divides(stops, question.stay)
  claim result.size == stops.size
  claim every i in 0..stops.size { is_barred(question, car, stops[i], result[i]) }

  var found = List<Int>()
  var timed = copy car, minute = question.stay.arrive
  for at, stop in stops {
    // Each earlier stop has its answer, and the search stands at the last of them.
    invariant every i in 0..at { is_barred(question, car, stops[i], found[i]) }
    invariant minute == if at == 0 { stops[0] } else { found[at - 1] }

    // Coming later forbids nothing more, so the search goes on from where it stopped.
    timed.timed_from = question.timed_from(stop)
    minute = max(minute, stop)
    while minute <= question.stay.back and timed.blocker(minute) is none {
      invariant stop <= minute and every earlier in stop..minute { is_allowed(timed, earlier) }

      minute += 1
    }

    found.push(minute)
  }

  found
}

fn metered_by(car: Car, stops: [Int]) -> List<Int> {
  proved require every i in 0..stops.size {
    (if i == 0 { car.since } else { stops[i - 1] }) <= stops[i]
  }

  claim result.size == stops.size
  claim every i in 0..stops.size { result[i] == metered_between(car, car.since, stops[i]) }

  var found = List<Int>()
  var minute = car.since, count = 0
  for at, stop in stops {
    invariant found.size == at and minute == if at == 0 { car.since } else { stops[at - 1] }

    while minute < stop {
      invariant car.since <= minute <= stop and count == metered_between(car, car.since, minute)

      if car.rate(minute) > 0 { count += 1 }
      minute += 1
    }

    found.push(count)
  }

  found
}

// A prospect says of each part just what asking about that part alone would.
pub proof fn prospect_is_exact(
  prospect: Prospect,
  question: Question,
  lot: Lot,
  stops: [Int],
  from: Int,
  until: Int,
  stay: Stay,
  bill: Bill?,
) {
  require divides(stops, question.stay) and describes(prospect, question, lot, stops)
  require 0 <= from < until < stops.size
  require stay.arrive == stops[from] and stay.back == stops[until] and stay.gap == question.stay.gap

  spec alone = question.in_lot(lot, stay).car()
  claim may_stay(alone, stay.back) == (stay.back < prospect.barred[from])
  claim if is_owed(bill, alone, stay.back) {
    (bill?.minutes else 0) == prospect.metered[until] - prospect.metered[from]
  }

  spec there = question.in_lot(lot, question.stay)
  spec whole = there.car()
  prove prospect.metered[from] == metered_between(whole, whole.since, stay.arrive)
  bars_the_same(there, stay, whole, alone, prospect.barred[from])
  meters_add_up(there, stay, whole, alone, stay.back)
  if is_owed(bill, alone, stay.back) { bill_counts_meters(bill, alone, stay.back) }
}

proof fn bars_the_same(question: Question, stay: Stay, whole: Car, alone: Car, barred: Int) {
  require whole == question.car() and alone == question.in_lot(question.lot, stay).car()
  require question.stay.arrive <= stay.arrive and stay.back <= question.stay.back
  require stay.gap == question.stay.gap and is_barred(question, whole, stay.arrive, barred)

  claim may_stay(alone, stay.back) == (stay.back < barred)

  if barred <= stay.back {
    asking_again_adds_nothing(question, stay, whole, alone, barred)
  } else {
    prove every minute in stay.arrive..=stay.back { is_allowed(alone, minute) } by {
      asking_again_agrees(question, stay, whole, alone, minute)
    }
  }
}

proof fn meters_add_up(question: Question, stay: Stay, whole: Car, alone: Car, until: Int) {
  require whole == question.car() and alone == question.in_lot(question.lot, stay).car()
  require question.stay.arrive <= stay.arrive <= until <= question.stay.back
  require stay.gap == question.stay.gap
  decreases until - stay.arrive

  claim metered_between(whole, whole.since, until)
    == metered_between(whole, whole.since, stay.arrive) + metered_between(alone, stay.arrive, until)

  if stay.arrive < until {
    meters_add_up(question, stay, whole, alone, until - 1)
    asking_again_adds_nothing(question, stay, whole, alone, until - 1)
  }
}

proof fn bill_counts_meters(bill: Bill?, car: Car, leaving: Int) {
  require is_owed(bill, car, leaving)
  claim (bill?.minutes else 0) == metered_between(car, car.since, leaving)
}
