// What the browser remembers: the driver's permit, where she has left her car, and with it the
// signs that she has entered.
import json { Json }
import storage
import ./rules/question { Question }
import ./rules/sign { Permit }
import ./rules/survey { Survey }

// Until she says otherwise, the driver has no permit, which is the guess that can't get her towed.
data Saved { permit: Permit = :visitor, parked: Question? = none }
Saved is Json

live slot = storage.slot("parking", Saved {})

pub live permit = @slot.value.permit
pub live parked = @slot.value.parked

pub fn set_permit(chosen: Permit) { @slot.change(it => it.permit = chosen) }

// If a car is parked already, its signs stay, since another tab may just have added to them.
pub fn park(question: Question) {
  @slot.change(it => it.parked = Question {
    ..question,
    survey: it.parked?.survey else question.survey,
  })
}

pub fn drive_away() { @slot.change(it => it.parked = none) }

pub fn merge_signs(before: Survey, after: Survey) {
  @slot.change(it => if edit it.parked is some(car) { car.survey.merge(before, after) })
}
