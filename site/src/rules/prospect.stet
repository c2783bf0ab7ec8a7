// What one lot would say to every part of a stay. A week has over 200,000 parts that a plan could
// use, which is too many to ask about one at a time, so the pole is read just once.
import ./lot { Lot }
import ./pole { Parked }
import ./question { Question }

// A part runs from one of the `stops` to a later one. If it begins at stop `i`, it has to end
// before the minute `barred[i]`. `metered[i]` counts the metered minutes from the arrival to that
// stop.
pub data Prospect { barred: List<Int>, metered: List<Int> }

// `stops` are minutes of the question's stay, in order.
pub fn prospect_of(question: Question, lot: Lot, stops: [Int]) -> Prospect {
  there = question.in_lot(lot, question.stay)
  Prospect { barred: barred_after(there, stops), metered: metered_by(there.car(), stops) }
}

// For a car that comes at each stop, the first minute that's forbidden or is past the return.
fn barred_after(question: Question, stops: [Int]) -> List<Int> {
  var found = List<Int>()
  var car = question.car(), minute = question.stay.arrive
  for stop in stops {
    // Coming later forbids nothing more, so the search goes on from where it stopped.
    car.timed_from = question.timed_from(stop)
    minute = max(minute, stop)
    while minute <= question.stay.back and car.blocker(minute) is none { minute += 1 }
    found.push(minute)
  }

  found
}

fn metered_by(car: Parked, stops: [Int]) -> List<Int> {
  var found = List<Int>()
  var minute = car.since, count = 0
  for stop in stops {
    while minute < stop {
      if car.rate(minute) > 0 { count += 1 }
      minute += 1
    }

    found.push(count)
  }

  found
}
