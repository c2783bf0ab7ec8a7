// What follows from the tracked stay as the clock runs. It keeps to her own signs and hours,
// whatever is on the screen.
import ./now
import ./rules/lot { Lot }
import ./rules/moving {
  Prompt, last_quarter_hour, lot_due_at, next_move, prompts_at, tracked_request,
}
import ./rules/plan { Part }
import ./rules/planner { best_plan }
import ./rules/visit { visit_of }
import ./saved

pub live visit = saved.tracked_question.map(it => visit_of(it, now.minute))

pub live plan: List<Part>? = if saved.tracked_question is some(question) {
  best_plan(tracked_request(question, saved.hours, now.minute))
} else {
  none
}

// It takes a second plan to find what was due, so that isn't done again at every minute.
live last_quarter = last_quarter_hour(now.minute)

live due_lot: Lot? = if saved.tracked_question is some(question) {
  lot_due_at(question, saved.hours, @last_quarter)
} else {
  none
}

// A new stay's gap is the one that the form will find for its arrival, and may not be the old
// one's.
live gap_now = now.zone_around(now.minute).gap()

pub live prompts: List<Prompt> = if saved.tracked_question is some(question) {
  prompts_at(question, @due_lot, next_move(@plan), now.minute, @gap_now)
} else {
  []
}
