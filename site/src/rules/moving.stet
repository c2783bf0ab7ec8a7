// What the ticket makes of the tracked stay's plan: its next move, and the meter until then.
import ./availability { Availability }
import ./lot { Lot }
import ./plan { Part, Request }
import ./question { Question }
import ./verdict { Verdict }
import ./visit { visit_of }

// What the planner is asked about the tracked stay at the minute `now`.
pub fn tracked_request(parked: Question, hours: Availability, now: Int) -> Request {
  question = Question { ..parked, visit: visit_of(parked, now) }
  Request { question, hours, now, is_tracked: true }
}

pub data Move { lot: Lot, minute: Int }

pub fn next_move(plan: List<Part>?) -> Move? {
  next = try plan?.get(1)
  Move { lot: next.lot, minute: next.stay.arrive }
}

// How long the meter has to be kept paid, if that time is still to come. `staying` is the answer
// for leaving the car where it is.
pub fn pay_until(staying: Verdict, plan: List<Part>?, now: Int) -> Int? {
  bill = try if plan is some([first, _, ..]) { first.bill } else { staying.bill() }
  if now < bill.until { bill.until } else { none }
}
