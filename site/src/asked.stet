// What the driver is asking, and the answer that follows from it.
import ./example
import ./now
import ./rules/advice { advise }
import ./rules/availability { Availability }
import ./rules/clock { Span, Stay, day_length }
import ./rules/form { Arrival, Entry, Form, Return }
import ./rules/lot { Lot }
import ./rules/moving {
  Move, held_back, last_quarter_hour, lot_due_at, next_move, stays_to_offer, tracked_request,
}
import ./rules/plan { Part, Request }
import ./rules/planner { best_plan }
import ./rules/question { Question }
import ./rules/sign { Permit, Plate }
import ./rules/survey { Survey }
import ./rules/visit { Visit, visit_of }
import ./saved

var own_form = first_form()

// A stay that's under way comes back after a reload, and one that's over gives way to the present.
fn first_form() -> Form {
  if saved.parked is some(parked) and now.minute <= parked.stay.back { return Form.asking(parked) }
  Form { lot: :stadium, permit: saved.permit }
}

// Showing her parked stay selects its permit, even when it's loading the page that shows it.
task keep_first_permit {
  if @own_form.permit != saved.permit { saved.set_permit(@own_form.permit) }
}

// While an example is open, the page shows and changes its form, signs and hours in place of hers.
pub live form = example.trial?.form else @own_form
pub live survey = example.trial?.survey else saved.survey
pub live hours = example.trial?.hours else saved.hours

fn change_form(change: fn(edit Form)) {
  if example.is_open { example.change(it => change(edit it.form)) } else { change(edit @own_form) }
}

fn change_pole(change: pure fn(edit Survey, Lot)) {
  lot = @form.lot
  if example.is_open {
    example.change(it => change(edit it.survey, lot))
  } else {
    saved.change_survey(it => change(edit it, lot))
  }
}

pub fn set_hours(chosen: Availability) {
  if example.is_open { example.change(it => it.hours = chosen) } else { saved.set_hours(chosen) }
}

pub live sighting = @survey.at(@form.lot)
pub live arrival_entry = @form.arrival_entry(now.minute)

// The present stands in while her arrival is unfinished.
pub live arrival_or_now = @arrival_entry.minute() else now.minute

live gap = now.zone_around(@arrival_or_now).gap()
pub live return_entry = @form.return_entry(now.minute, @gap)
pub live reading = @form.read(@survey, now.minute, @gap)

pub live question: Question? = if @reading is :asks(asks) {
  Question { ..asks, visit: @visit }
} else {
  none
}

pub live advice = @question.map(advise)
pub live verdict = @advice?.verdict

live tracked_visit = saved.parked.map(it => visit_of(it, now.minute))

// Examples ignore the tracked car.
live visit: Visit? = if example.is_open { none } else { @tracked_visit }

pub live shows_parked = not example.is_open
  and saved.parked is some(parked)
  and @question == Question { ..parked, visit: @visit }

pub live plan: List<Part>? = if @shows_parked {
  @tracked_plan
} else if @question is some(question) {
  best_plan(Request { question, hours: @hours, now: now.minute, is_tracked: false })
} else {
  none
}

// The parked car's plan keeps to her own hours and its visit, even while she looks at an example.
pub live tracked_plan: List<Part>? = if saved.parked is some(parked) {
  best_plan(tracked_request(parked, saved.hours, now.minute))
} else {
  none
}

pub fn choose_lot(lot: Lot) { change_form(it => it.lot = lot) }

// Turns to another lot, for the part of the stay that would be spent there.
pub fn follow(lot: Lot, stay: Stay) {
  if @question?.stay != stay {
    set_arrival(:at(Entry.of(stay.arrive)))
    set_return(:at(Entry.of(stay.back)))
  }

  choose_lot(lot)
}

// A plan's part is asked about up to her return, so that tracking it keeps the rest of the plan.
pub fn follow_part(part: Part) {
  whole = @question?.stay else return
  follow(part.lot, Stay { ..whole, arrive: part.stay.arrive })
}

pub fn set_seen(plate: Plate, is_seen: Bool) {
  change_pole((it, lot) => it.set_seen(lot, plate, is_seen))
}

pub fn hang(notice: Span) { change_pole((it, lot) => it.hang(lot, notice)) }

pub fn take_down(notice: Span) { change_pole((it, lot) => it.take_down(lot, notice)) }

pub fn choose_permit(permit: Permit) {
  change_form(it => it.permit = permit)
  if not example.is_open { saved.set_permit(permit) }
}

pub fn set_arrival(arrival: Arrival) { change_form(it => it.arrival = arrival) }

pub fn set_return(back: Return) { change_form(it => it.back = back) }

pub fn return_a_day_later() {
  back = @return_entry.minute() else return
  set_return(:at(Entry.of(back + day_length)))
}

pub fn move_to_day(day: Int) {
  (minute, skipped) = (now.minute, @gap)
  change_form(it => it.move_to_day(day, minute, skipped))
}

// A stay can be tracked if it's her own, it's under way and it isn't refused.
pub live can_park = not example.is_open
  and @question is some(shown)
  and shown.stay.arrive <= now.minute <= shown.stay.back
  and @verdict is not some(:no(_))
  and not @shows_parked

pub fn park() {
  if not @can_park { return }
  saved.park(@question else return, now.minute)
  show_parked()
}

// It takes a second plan to find what was due, so that isn't done again at every minute.
live last_quarter = last_quarter_hour(now.minute)

live due_lot: Lot? = if saved.parked is some(parked) {
  lot_due_at(parked, saved.hours, @last_quarter)
} else {
  none
}

// A new stay's gap is the one that the form will find for its arrival, and may not be the old
// one's.
live gap_now = now.zone_around(now.minute).gap()

pub live stays_after_move: List<Question> = if saved.parked is some(parked) {
  stays_to_offer(parked, @due_lot, next_move(@tracked_plan), now.minute, @gap_now)
} else {
  []
}

pub live held_move: Move? = if saved.parked is some(parked) {
  held_back(parked, next_move(@tracked_plan), now.minute, @gap_now)
} else {
  none
}

pub fn track_move(lot: Lot) {
  moved = @stays_after_move.first_where(it => it.lot == lot) else return
  saved.park(moved, now.minute)
  show_parked()
}

pub fn show_parked() {
  parked = saved.parked else return
  @own_form = Form.asking(parked)
  example.close()
  saved.set_permit(parked.permit)
}

pub fn drive_away() {
  if @shows_parked { @own_form = Form { lot: @form.lot, permit: @form.permit } }
  saved.drive_away()
}
