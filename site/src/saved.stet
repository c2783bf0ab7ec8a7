// What the browser remembers: the driver's permit and hours, the signs and notices that she has
// entered, and where she has left her car. No tab has a copy of its own. Each change is made to the
// newest saved value, and nothing is saved just because a tab has heard of another's.
import json { Json }
import storage
import ./now
import ./rules/availability { Availability }
import ./rules/clock { Stay }
import ./rules/lot { Lot }
import ./rules/question { Question }
import ./rules/sign { Permit }
import ./rules/survey { Survey }
import ./rules/visit { Visit, tracked_after }

// The stay of the car that she has really parked. It holds no signs, so that parking, moving and
// leaving can't change them.
data TrackedStay { lot: Lot, permit: Permit, stay: Stay, visit: Visit? }

fn TrackedStay.of(question: Question) -> TrackedStay {
  TrackedStay {
    lot: question.lot,
    permit: question.permit,
    stay: question.stay,
    visit: question.visit,
  }
}

// Until she says otherwise, the driver has no permit, which is the guess that can't get her towed.
data Saved {
  permit: Permit = :visitor,
  survey: Survey = Survey {},
  tracked: TrackedStay? = none,
  hours: Availability = Availability {},
}

Saved is Json {
  is_saved = true
  version = 2
  tracked as "car"
  fn upgrade(take old: SavedV1) -> Saved {
    Saved {
      permit: old.permit,
      survey: old.parked?.survey else Survey {},
      tracked: old.parked.map(TrackedStay.of),
      hours: old.hours,
    }
  }
}

// This is what was saved while signs were kept only with a parked car.
data SavedV1 {
  permit: Permit = :visitor,
  parked: Question? = none,
  hours: Availability = Availability {},
}

SavedV1 is Json { removed = ["edition", "fresh_start", "taken_down"] }

// The tracked stay, asked about under the signs as she has them now.
fn Saved.tracked_question(self) -> Question? {
  tracked = try @tracked
  Question {
    lot: tracked.lot,
    survey: @survey,
    permit: tracked.permit,
    stay: tracked.stay,
    visit: tracked.visit,
  }
}

live slot = storage.slot("parking", Saved {})

pub live permit = @slot.value.permit
pub live hours = @slot.value.hours
pub live survey = @slot.value.survey
pub live tracked_question = @slot.value.tracked_question()

pub fn set_permit(chosen: Permit) { @slot.change(it => it.permit = chosen) }

pub fn set_hours(chosen: Availability) { @slot.change(it => it.hours = chosen) }

pub fn change_survey(change: pure fn(edit Survey)) { @slot.change(it => change(edit it.survey)) }

// If a car is parked already, its visit may go on.
pub fn track(question: Question, minute: Int) {
  @slot.change(
    it => it.tracked = TrackedStay.of(tracked_after(it.tracked_question(), question, minute))
  )
}

pub fn drive_away() { @slot.change(it => it.tracked = none) }

// This runs once, as the page loads. A parked car's countdown may still turn on an ended notice.
task clear_ended_notices {
  minute = now.minute
  if @tracked_question is none and @survey.without_ended(minute) != @survey {
    @slot.change(it => if it.tracked is none { it.survey = it.survey.without_ended(minute) })
  }
}

// A tab may not be told what was saved while it slept.
task catch_up {
  loop {
    await Window.wait_for(["visibilitychange", "focus"])
    @slot.read_again()
  }
}
