// What the ticket makes of the tracked stay's plan: its next move, the meter until then, and the
// lots that she may say she has moved to.
import ./availability { Availability }
import ./clock { Gap, Stay, longest_stay }
import ./lot { Lot }
import ./plan { Part, Request, is_part, is_plan, quarter_hour }
import ./planner { best_plan }
import ./pole { is_allowed, is_metered }
import ./question { Question, asking_again_agrees }
import ./verdict { Verdict, first_restriction, may_stay }
import ./visit { visit_of }

// What the planner is asked about the tracked stay at the minute `now`.
pub fn tracked_request(tracked: Question, hours: Availability, now: Int) -> Request {
  claim result.question == Question { ..tracked, visit: visit_of(tracked, now) }
  claim result.hours == hours and result.now == now and result.is_tracked

  question = Question { ..tracked, visit: visit_of(tracked, now) }
  Request { question, hours, now, is_tracked: true }
}

pub data Move { lot: Lot, minute: Int }

pub fn next_move(plan: List<Part>?) -> Move? {
  claim (result is none) == ((plan?.size else 0) < 2)
  claim if result is some(move) {
    plan is some(parts) and move.lot == parts[1].lot and move.minute == parts[1].stay.arrive
  }

  next = try plan?.get(1)
  Move { lot: next.lot, minute: next.stay.arrive }
}

// How long the meter has to be kept paid, if that time is still to come. `staying` is the answer
// for leaving the car where it is.
pub fn pay_until(staying: Verdict, plan: List<Part>?, now: Int) -> Int? {
  claim if next_move(plan) is none {
    result == if staying.bill() is some(bill) and now < bill.until { bill.until } else { none }
  }

  bill = try if plan is some([first, _, ..]) { first.bill } else { staying.bill() }
  if now < bill.until { bill.until } else { none }
}

// Of this minute and the 14 before it, this is the only one at which a move can have been due.
pub fn last_quarter_hour(now: Int) -> Int {
  claim now - 14 <= result <= now
  claim every minute in now - 14..=now { (minute.floor_mod(15) == 0) == (minute == result) }

  now - now.floor_mod(quarter_hour)
}

// The lot of the move that the ticket would name at `minute`, if it's for that very minute.
pub fn lot_due_at(tracked: Question, hours: Availability, minute: Int) -> Lot? {
  spec named = next_move(best_plan(tracked_request(tracked, hours, minute)))
  claim every lot: Lot { (result == lot) == (named == Move { lot, minute }) }
  claim if result is some(lot) { minute.floor_mod(15) == 0 and lot != tracked.lot }

  request = tracked_request(tracked, hours, minute)
  if not request.can_move_at(minute) { return none }  // This only saves the search.
  move = try next_move(best_plan(request))
  if move.minute == minute { move.lot } else { none }
}

// The stay to track once the car is in `lot`. It begins now, and not at the move's minute, so that
// no minute for which the car really stands there goes unchecked. It's none if the times make no
// stay, as when her return has come.
pub fn stay_after_move(tracked: Question, lot: Lot, now: Int, gap: Gap) -> Question? {
  spec left = tracked.stay.back - now
  claim (result is none)
    == (left <= 0 or left > 7 * 24 * 60 or gap.has(now) or gap.has(tracked.stay.back))
  claim if result is some(moved) {
    moved.lot == lot
      and moved.permit == tracked.permit
      and moved.stay.back == tracked.stay.back
      and identical(moved.survey, tracked.survey)
      and moved.stay.arrive == now
      and moved.car().timed_from == now
  }

  back = tracked.stay.back
  if not now < back <= now + longest_stay or gap.has(now) or gap.has(back) { return none }
  Question { ..tracked, lot, stay: Stay { arrive: now, back, gap }, visit: none }
}

// Whether a car that's moved to `lot` at the minute `from` could stand there through `until`.
spec fn takes_car(tracked: Question, lot: Lot, from: Int, until: Int, gap: Gap) -> Bool {
  stay_after_move(tracked, lot, from, gap) is some(moved) and may_stay(moved.car(), until)
}

// What the ticket shows for a lot. It's "I've moved it", with the stay that a press would track, or
// else "Wait", with the minute at which that button will come.
pub type Prompt = button(moved: Question) | wait(lot: Lot, until: Int)

pub fn Prompt.lot(self) -> Lot {
  match self {
    :button(moved) => moved.lot
    :wait(lot, _) => lot
  }
}

// A lot gets a button if it would take the car from now through the minute `last`, "Wait" if it
// would from some later minute, and otherwise nothing.
fn prompt_for(tracked: Question, lot: Lot, now: Int, last: Int, gap: Gap) -> Prompt? {
  claim (result is some(:button(_))) == (now <= last and takes_car(tracked, lot, now, last, gap))
  claim if result is some(:button(moved)) { stay_after_move(tracked, lot, now, gap) == moved }
  claim if result is some(:wait(named, until)) {
    named == lot
      and now < until <= last
      and takes_car(tracked, lot, until, last, gap)
      and every minute in now..until { not takes_car(tracked, lot, minute, last, gap) }
  }

  claim if result is none {
    every minute in now..=last { not takes_car(tracked, lot, minute, last, gap) }
  }

  for from in now..=last {
    invariant every minute in now..from { not takes_car(tracked, lot, minute, last, gap) }

    moved = stay_after_move(tracked, lot, from, gap) else continue
    if first_restriction(moved.car(), last) is none {
      return if from == now { :button(moved) } else { :wait(lot, from) }
    }
  }

  none
}

const minutes_early = 15

// The prompts at the minute `now`: first for the lot of a move that was `due` at the last quarter
// hour, and then for that of the `next` move, once it's near.
pub fn prompts_at(tracked: Question, due: Lot?, next: Move?, now: Int, gap: Gap) -> List<Prompt> {
  spec horizon = tracked.stay.gap.later(now, 15)

  // She's never offered a lot that forbids her car now, or between now and a move that's near.
  claim every prompt in result {
    if prompt is :button(moved) { moved.stay.arrive == now and is_allowed(moved.car(), now) }
  }

  claim if next is some(move) and move.minute <= horizon {
    every prompt in result {
      if prompt is :button(moved) and moved.lot == move.lot { may_stay(moved.car(), move.minute) }
    }
  }

  // Nothing else holds a button back, and no other lot gets one.
  claim every prompt in result {
    if prompt is :button(moved) { stay_after_move(tracked, moved.lot, now, gap) == moved }
  }

  claim every lot: Lot {
    has_button = if next is some(move) and move.lot == lot and move.minute <= horizon {
      takes_car(tracked, lot, now, max(now, move.minute), gap)
    } else {
      due == lot and takes_car(tracked, lot, now, now, gap)
    }

    result.count(it => it is :button(moved) and moved.lot == lot) == if has_button { 1 } else { 0 }
  }

  // "Wait" is only for a move that's near, and gives the first minute that would do.
  claim result.count(it => it is :wait(_, _)) <= 1
  claim every prompt in result {
    if prompt is :wait(lot, until) {
      next is some(move)
        and lot == move.lot
        and now < until <= move.minute <= horizon
        and takes_car(tracked, lot, until, move.minute, gap)
        and every minute in now..until { not takes_car(tracked, lot, minute, move.minute, gap) }
    }
  }

  // In the 15 minutes before a move, she's told to wait whenever there's no button.
  claim if next is some(move)
      and now < move.minute <= horizon
      and takes_car(tracked, move.lot, move.minute, move.minute, gap) {
    result.any(it => it is :wait(_, _)) != takes_car(tracked, move.lot, now, move.minute, gap)
  }

  soon = tracked.stay.gap.later(now, minutes_early)
  near: Move? = if next is some(move) and move.minute <= soon { move } else { none }
  var prompts = List<Prompt>()

  // If both moves are to one lot, it's judged by the next, which asks more of it.
  if due is some(lot) and near?.lot != lot {
    if prompt_for(tracked, lot, now, now, gap) is some(prompt) { prompts.push(prompt) }
  }

  if near is some(move) {
    last = max(now, move.minute)
    if prompt_for(tracked, move.lot, now, last, gap) is some(prompt) { prompts.push(prompt) }
  }

  prompts
}

// The lot of a plan's move takes the car at that minute and the 14 after it. So a wait ends by the
// time of the move, and a driver who is late finds the lot open.
pub proof fn due_lot_takes_the_car(
  tracked: Question,
  hours: Availability,
  asked_at: Int,
  parts: List<Part>,
  now: Int,
  gap: Gap,
) {
  require is_plan(tracked_request(tracked, hours, asked_at), parts) and parts.size > 1
  require parts[1].stay.arrive <= now <= parts[1].stay.arrive + 14

  claim if stay_after_move(tracked, parts[1].lot, now, gap) is not none {
    takes_car(tracked, parts[1].lot, now, now, gap)
  }

  if stay_after_move(tracked, parts[1].lot, now, gap) is some(moved) {
    spec question = tracked_request(tracked, hours, asked_at).question
    spec part = question.in_lot(parts[1].lot, parts[1].stay)
    spec again = part.in_lot(part.lot, moved.stay).car()
    prove is_part(question, parts[1]) and now <= part.stay.back
    prove is_allowed(part.car(), now)
    asking_again_agrees(part, moved.stay, part.car(), again, now)
    prove again == moved.car()
  }
}

// The next move is to another lot, so no press restarts a time limit where the car already stands.
pub proof fn next_move_leaves(tracked: Question, hours: Availability, now: Int, parts: List<Part>) {
  require is_plan(tracked_request(tracked, hours, now), parts)

  claim if next_move(parts) is some(move) { move.lot != tracked.lot }
}

// While the ticket names a move, it asks for no time after it, and leaves no metered minute unpaid
// from now until then.
pub proof fn meter_stops_at_the_move(
  tracked: Question,
  hours: Availability,
  now: Int,
  parts: List<Part>,
  staying: Verdict,
  minute: Int,
) {
  require is_plan(tracked_request(tracked, hours, now), parts) and parts.size > 1

  spec until = pay_until(staying, parts, now)
  spec move = parts[1].stay.arrive
  spec car = tracked.car()

  claim if until is some(end) { now < end <= move }
  claim if until is some(end) { is_metered(car, tracked.stay.gap.minute_before(end)) }
  claim if tracked.stay.arrive <= minute and (until else now) <= minute < move {
    not is_metered(car, minute)
  }

  spec question = tracked_request(tracked, hours, now).question
  prove is_part(question, parts[0])
}
