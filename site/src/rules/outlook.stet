// What lies past the answer: how long an allowed stay could go on, and when a refused one could
// start. A driver relies on these as she does on a yes.
import ./clock { Stay, longest_stay }
import ./pole { Car, is_allowed, is_metered }
import ./question { Question, is_shut }
import ./verdict { is_free, judge, may_stay }

// What staying on would cost. The meter `starts` after a stay that was free.
pub type Extra = nothing | starts(minute: Int) | more

// `last` is none if nothing would stop the longest stay.
pub data Leeway { last: Int?, extra: Extra }

spec fn is_cost_of_staying(extra: Extra, car: Car, back: Int, last: Int) -> Bool {
  match extra {
    :nothing => is_free(car, back, last)
    :starts(from) => back <= from < last and is_free(car, car.since, from) and is_metered(car, from)
    :more => not is_free(car, car.since, back) and not is_free(car, back, last)
  }
}

pub fn leeway(question: Question) -> Leeway? {
  spec pole = question.car()
  spec week_end = question.stay.arrive + longest_stay
  claim (result is not none) == may_stay(pole, question.stay.back)

  // Every minute until then is allowed, and she couldn't stay for one more.
  claim if result is some(found) {
    last = found.last else week_end
    question.stay.back <= last <= week_end
      and may_stay(pole, last)
      and (found.last is none or not may_stay(pole, pole.gap.later(last, 1)))
      and is_cost_of_staying(found.extra, pole, question.stay.back, last)
  }

  // A driver who runs late is never told that she could stay on into a closure.
  claim if result is some(found) {
    every minute in question.stay.arrive..=(found.last else week_end) {
      not is_shut(question.lot, question.survey, minute)
    }
  }

  // It's a time that the clock will show.
  claim if result?.last is some(last) { not question.stay.gap.has(last) }

  back = question.stay.back
  longest = judge(question.car(), question.stay.arrive + longest_stay)
  last: Int? = match longest {
    :yes | :pay(_) => none
    :move(move_by, _, _) if back <= move_by => move_by
    else => return none
  }

  extra: Extra = match longest.bill() {
    some(bill) if back <= bill.from => :starts(bill.from)
    some(bill) if back < bill.until => :more
    else => :nothing
  }

  Leeway { last, extra }
}

// Whether the car could stand there, if it were said to come at this minute.
spec fn lets_in(question: Question, car: Car, minute: Int) -> Bool {
  not car.gap.has(minute)
    and is_allowed(Car { ..car, since: minute, timed_from: question.timed_from(minute) }, minute)
}

// The first minute, in the week from her arrival, at which the driver could arrive instead.
pub fn next_opening(question: Question) -> Int? {
  spec pole = question.car()
  spec week_end = question.stay.arrive + longest_stay
  claim if result is some(opening) {
    question.stay.arrive <= opening <= week_end and lets_in(question, pole, opening)
  }

  claim every minute in question.stay.arrive..(result else week_end + 1) {
    not lets_in(question, pole, minute)
  }

  // She's never sent back to a lot that's still closed, or at a time that the clocks skip.
  claim if result is some(opening) { not is_shut(question.lot, question.survey, opening) }
  claim if result is some(opening) { not question.stay.gap.has(opening) }

  var later = question.car()
  for minute in question.stay.arrive..=question.stay.arrive + longest_stay {
    later.since = minute
    later.timed_from = question.timed_from(minute)
    if not later.gap.has(minute) and later.blocker(minute) is none { return minute }
  }

  none
}
