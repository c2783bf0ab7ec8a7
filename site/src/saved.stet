// What the browser remembers: the driver's permit and hours, the signs and notices that she has
// entered, and where she has left her car. No tab has a copy of its own. Each change is made to the
// newest saved value, and nothing is saved just because a tab has heard of another's.
import json { Json }
import storage
import ./now
import ./rules/availability { Availability }
import ./rules/clock { Stay }
import ./rules/lot { Lot }
import ./rules/question { Question }
import ./rules/sign { Permit }
import ./rules/survey { Survey }
import ./rules/visit { Visit, tracked_after }

// The tracked stay holds no signs, so that parking, moving and leaving can't change them.
data Car { lot: Lot, permit: Permit, stay: Stay, visit: Visit? }

fn Car.of(question: Question) -> Car {
  Car { lot: question.lot, permit: question.permit, stay: question.stay, visit: question.visit }
}

// Until she says otherwise, the driver has no permit, which is the guess that can't get her towed.
data Saved {
  permit: Permit = :visitor,
  survey: Survey = Survey {},
  car: Car? = none,
  hours: Availability = Availability {},
}

Saved is Json {
  is_saved = true
  version = 2
  fn upgrade(take old: SavedV1) -> Saved {
    Saved {
      permit: old.permit,
      survey: old.parked?.survey else Survey {},
      car: old.parked.map(Car.of),
      hours: old.hours,
    }
  }
}

// This is what was saved while signs were kept only with a parked car.
data SavedV1 {
  permit: Permit = :visitor,
  parked: Question? = none,
  hours: Availability = Availability {},
}

SavedV1 is Json { removed = ["edition", "fresh_start", "taken_down"] }

fn Saved.parked(self) -> Question? {
  car = try @car
  Question { lot: car.lot, survey: @survey, permit: car.permit, stay: car.stay, visit: car.visit }
}

live slot = storage.slot("parking", Saved {})

pub live permit = @slot.value.permit
pub live hours = @slot.value.hours
pub live survey = @slot.value.survey
pub live parked = @slot.value.parked()

pub fn set_permit(chosen: Permit) { @slot.change(it => it.permit = chosen) }

pub fn set_hours(chosen: Availability) { @slot.change(it => it.hours = chosen) }

pub fn change_survey(change: pure fn(edit Survey)) { @slot.change(it => change(edit it.survey)) }

// If a car is parked already, its visit may go on.
pub fn park(question: Question, minute: Int) {
  @slot.change(it => it.car = Car.of(tracked_after(it.parked(), question, minute)))
}

pub fn drive_away() { @slot.change(it => it.car = none) }

// This runs once, as the page loads. A parked car's countdown may still turn on an ended notice.
task clear_ended_notices {
  minute = now.minute
  if @parked is none and @survey.without_ended(minute) != @survey {
    @slot.change(it => if it.car is none { it.survey = it.survey.without_ended(minute) })
  }
}

// A tab may not be told what was saved while it slept.
task catch_up {
  loop {
    await Window.wait_for(["visibilitychange", "focus"])
    @slot.read_again()
  }
}
