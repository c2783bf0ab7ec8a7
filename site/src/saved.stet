// What the browser remembers: the driver's permit, where she has left her car, and with it the
// signs that she has entered.
import json { Json }
import storage
import ./rules/question { Question }
import ./rules/sign { Permit }
import ./rules/survey { Survey }

// Until she says otherwise, the driver has no permit, which is the guess that can't get her towed.
data Saved { permit: Permit = :visitor, parked: Question? = none }
Saved is Json

live slot = storage.slot("parking", Saved {})

pub live permit = @slot.value.permit
pub live parked = @slot.value.parked

pub fn set_permit(chosen: Permit) { @slot.change(it => it.permit = chosen) }

pub fn set_parked(question: Question?) { @slot.change(it => it.parked = copy question) }

// With no car parked, this saves nothing.
pub fn set_survey(survey: Survey) {
  if @parked is none { return }
  @slot.change(it => if edit it.parked is some(car) { car.survey = copy survey })
}
