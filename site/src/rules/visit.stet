// A tracked car's visit to its lot, which goes on however often the driver asks again.
import ./lot { Lot }
import ./pole { breaks }
import ./question { Question }
import ./sign { Sign }

// An arrival in `lot` from `first` to `last`, including both, is of a car that came at `first`.
pub data Visit { lot: Lot, first: Int, last: Int }

pub fn Visit.has(self, lot: Lot, arrival: Int) -> Bool {
  @lot == lot and @first <= arrival <= @last
}

// It lasts until the countdown ends, or until now if that's later.
pub fn visit_of(tracked: Question, now: Int) -> Visit {
  claim result.lot == tracked.lot and result.first == tracked.car().timed_from
  claim result.has(tracked.lot, tracked.stay.arrive)

  deadline = tracked.answer().last_minute(tracked.stay.back) else tracked.stay.arrive
  Visit {
    lot: tracked.lot,
    first: tracked.timed_from(tracked.stay.arrive),
    last: max(now, deadline),
  }
}

// The question as it's kept, when it's tracked in place of `earlier`.
pub fn tracked_after(earlier: Question?, question: Question, now: Int) -> Question {
  claim result == Question { ..question, visit: result.visit }

  if earlier.map(it => visit_of(it, now)) is some(visit)
      and visit.has(question.lot, question.stay.arrive) {
    return Question { ..question, visit }
  }

  Question { ..question, visit: none }
}

// Time limits count from the first arrival in the same visit, and otherwise from the one that she
// asks about. That's so for the answer, and for the stay if she tracks it.
pub proof fn limits_count_from(tracked: Question, asked: Question, now: Int) {
  require asked.visit == visit_of(tracked, now)

  spec first = tracked.car().timed_from
  spec countdown_end = tracked.answer().last_minute(tracked.stay.back) else tracked.stay.arrive
  spec is_same_visit = asked.lot == tracked.lot
    and first <= asked.stay.arrive
    and (asked.stay.arrive <= now or asked.stay.arrive <= countdown_end)

  claim asked.car().timed_from == if is_same_visit { first } else { asked.stay.arrive }
  claim tracked_after(tracked, asked, now).car().timed_from == asked.car().timed_from
  claim tracked_after(none, asked, now).car().timed_from == asked.stay.arrive
}

// A car that hasn't moved is in the same lot, and came no later than now. A minute that a limit
// forbade it is still forbidden when she asks again, and when she tracks that stay instead.
pub proof fn asking_again_gains_nothing(
  tracked: Question,
  asked: Question,
  now: Int,
  limit: Sign,
  minute: Int,
) {
  require asked.visit == visit_of(tracked, now)
  require asked.lot == tracked.lot and asked.permit == tracked.permit and asked.stay.arrive <= now
  require limit.rule is :time_limit(_, _) and breaks(tracked.car(), limit, minute)

  claim breaks(asked.car(), limit, minute)
  claim breaks(tracked_after(tracked, asked, now).car(), limit, minute)
}
