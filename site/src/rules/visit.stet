// A tracked car's visit to its lot, which goes on however often the driver asks again.
import ./lot { Lot }
import ./question { Question }

// An arrival in `lot` from `first` to `last`, including both, is of a car that came at `first`.
pub data Visit { lot: Lot, first: Int, last: Int }

pub fn Visit.has(self, lot: Lot, arrival: Int) -> Bool {
  @lot == lot and @first <= arrival <= @last
}

// It lasts until the countdown ends, or until now if that's later.
pub fn visit_of(tracked: Question, now: Int) -> Visit {
  claim result.lot == tracked.lot and result.first == tracked.car().timed_from
  claim result.has(tracked.lot, tracked.stay.arrive)

  deadline = tracked.answer().last_minute(tracked.stay.back) else tracked.stay.arrive
  Visit {
    lot: tracked.lot,
    first: tracked.timed_from(tracked.stay.arrive),
    last: max(now, deadline),
  }
}

// The question as it's kept, when it's tracked in place of `earlier`.
pub fn tracked_after(earlier: Question?, question: Question, now: Int) -> Question {
  claim result == Question { ..question, visit: result.visit }

  if earlier.map(it => visit_of(it, now)) is some(visit)
      and visit.has(question.lot, question.stay.arrive) {
    return Question { ..question, visit }
  }

  Question { ..question, visit: none }
}
