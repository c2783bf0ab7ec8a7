// The question on the screen, and the answer that follows from it.
import ./example
import ./now
import ./rules/advice { advise }
import ./rules/availability { Availability }
import ./rules/clock { Span, Stay, day_length }
import ./rules/form { Arrival, Entry, Form, Return }
import ./rules/lot { Lot }
import ./rules/plan { Part, Request }
import ./rules/planner { best_plan }
import ./rules/question { Question }
import ./rules/sign { Permit, Plate }
import ./rules/survey { Survey }
import ./rules/visit { Visit }
import ./saved
import ./tracked

var own_form = first_form()

// A stay that's under way comes back after a reload, and one that's over gives way to the present.
fn first_form() -> Form {
  if saved.tracked_question is some(question) and now.minute <= question.stay.back {
    return Form.asking(question)
  }

  Form { lot: :stadium, permit: saved.permit }
}

// Showing the tracked stay selects its permit, even when it's loading the page that shows it.
task keep_first_permit {
  if @own_form.permit != saved.permit { saved.set_permit(@own_form.permit) }
}

// While an example is open, the page shows and changes its form, signs and hours in place of hers.
pub live form = example.trial?.form else @own_form
pub live survey = example.trial?.survey else saved.survey
pub live hours = example.trial?.hours else saved.hours

fn change_form(change: fn(edit Form)) {
  if example.is_open { example.change(it => change(edit it.form)) } else { change(edit @own_form) }
}

fn change_pole(change: pure fn(edit Survey, Lot)) {
  lot = @form.lot
  if example.is_open {
    example.change(it => change(edit it.survey, lot))
  } else {
    saved.change_survey(it => change(edit it, lot))
  }
}

pub fn set_hours(chosen: Availability) {
  if example.is_open { example.change(it => it.hours = chosen) } else { saved.set_hours(chosen) }
}

pub live sighting = @survey.at(@form.lot)
pub live arrival_entry = @form.arrival_entry(now.minute)

// The present stands in while her arrival is unfinished.
pub live arrival_or_now = @arrival_entry.minute() else now.minute

live gap = now.zone_around(@arrival_or_now).gap()
pub live return_entry = @form.return_entry(now.minute, @gap)
pub live reading = @form.read(@survey, now.minute, @gap)

pub live question: Question? = if @reading is :asks(asks) {
  Question { ..asks, visit: @visit }
} else {
  none
}

pub live advice = @question.map(advise)
pub live verdict = @advice?.verdict

// Examples ignore the tracked car.
live visit: Visit? = if example.is_open { none } else { tracked.visit }

pub live shows_tracked = not example.is_open
  and saved.tracked_question is some(question)
  and @question == Question { ..question, visit: @visit }

pub live plan: List<Part>? = if @shows_tracked {
  tracked.plan
} else if @question is some(question) {
  best_plan(Request { question, hours: @hours, now: now.minute, is_tracked: false })
} else {
  none
}

pub fn choose_lot(lot: Lot) { change_form(it => it.lot = lot) }

// Turns to another lot, for the part of the stay that would be spent there.
pub fn follow(lot: Lot, stay: Stay) {
  if @question?.stay != stay {
    set_arrival(:at(Entry.of(stay.arrive)))
    set_return(:at(Entry.of(stay.back)))
  }

  choose_lot(lot)
}

// A plan's part is asked about up to her return, so that tracking it keeps the rest of the plan.
pub fn follow_part(part: Part) {
  whole = @question?.stay else return
  follow(part.lot, Stay { ..whole, arrive: part.stay.arrive })
}

pub fn set_seen(plate: Plate, is_seen: Bool) {
  change_pole((it, lot) => it.set_seen(lot, plate, is_seen))
}

pub fn hang(notice: Span) { change_pole((it, lot) => it.hang(lot, notice)) }

pub fn take_down(notice: Span) { change_pole((it, lot) => it.take_down(lot, notice)) }

pub fn choose_permit(permit: Permit) {
  change_form(it => it.permit = permit)
  if not example.is_open { saved.set_permit(permit) }
}

pub fn set_arrival(arrival: Arrival) { change_form(it => it.arrival = arrival) }

pub fn set_return(back: Return) { change_form(it => it.back = back) }

pub fn return_a_day_later() {
  back = @return_entry.minute() else return
  set_return(:at(Entry.of(back + day_length)))
}

pub fn move_to_day(day: Int) {
  (minute, skipped) = (now.minute, @gap)
  change_form(it => it.move_to_day(day, minute, skipped))
}

// Replaces her own form, and leaves any example to show it.
pub fn show_own(take own: Form) {
  @own_form = own
  example.close()
}
