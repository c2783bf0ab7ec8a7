// What the ticket makes of the tracked stay's plan: its next move, the meter until then, and the
// lots that she may say she has moved to.
import ./availability { Availability }
import ./clock { Gap, Stay, longest_stay }
import ./lot { Lot }
import ./plan { Part, Request, quarter_hour }
import ./planner { best_plan }
import ./question { Question }
import ./verdict { Verdict }
import ./visit { visit_of }

// What the planner is asked about the tracked stay at the minute `now`.
pub fn tracked_request(parked: Question, hours: Availability, now: Int) -> Request {
  question = Question { ..parked, visit: visit_of(parked, now) }
  Request { question, hours, now, is_tracked: true }
}

pub data Move { lot: Lot, minute: Int }

pub fn next_move(plan: List<Part>?) -> Move? {
  next = try plan?.get(1)
  Move { lot: next.lot, minute: next.stay.arrive }
}

// How long the meter has to be kept paid, if that time is still to come. `staying` is the answer
// for leaving the car where it is.
pub fn pay_until(staying: Verdict, plan: List<Part>?, now: Int) -> Int? {
  bill = try if plan is some([first, _, ..]) { first.bill } else { staying.bill() }
  if now < bill.until { bill.until } else { none }
}

// Of this minute and the 14 before it, this is the only one at which a move can have been due.
pub fn last_quarter_hour(now: Int) -> Int { now - now.floor_mod(quarter_hour) }

// The lot of the move that the ticket would name at `minute`, if it's for that very minute.
pub fn lot_due_at(parked: Question, hours: Availability, minute: Int) -> Lot? {
  request = tracked_request(parked, hours, minute)
  if not request.can_move_at(minute) { return none }  // This only saves the search.
  move = try next_move(best_plan(request))
  if move.minute == minute { move.lot } else { none }
}

const minutes_early = 15

// The lots that get a button at the minute `now`. `due` is that of the last quarter hour.
pub fn lots_to_offer(parked: Question, due: Lot?, next: Move?, now: Int) -> List<Lot> {
  var lots = List<Lot>()
  if due is some(lot) { lots.push(lot) }
  if next is some(move) and move.minute <= parked.stay.gap.later(now, minutes_early) {
    lots.push_unique(move.lot)
  }

  lots
}

// The stay to track once the car is in `lot`. It begins now, and not at the move's minute, so that
// no minute for which the car really stands there goes unchecked. It's none if the times make no
// stay, as when her return has come.
pub fn stay_after_move(parked: Question, lot: Lot, now: Int, gap: Gap) -> Question? {
  back = parked.stay.back
  if not now < back <= now + longest_stay or gap.has(now) or gap.has(back) { return none }
  Question { ..parked, lot, stay: Stay { arrive: now, back, gap }, visit: none }
}
