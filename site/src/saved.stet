// What the browser remembers: the driver's permit, and where she has left her car.
import json { Json }
import storage
import ./rules/question { Question }
import ./rules/sign { Permit }

// Until she says otherwise, the driver has no permit, which is the guess that can't get her towed.
data Saved { permit: Permit = :visitor, parked: Question? = none }
Saved is Json

live slot = storage.slot("parking", Saved {})

pub live permit = @slot.value.permit
pub live parked = @slot.value.parked

pub fn set_permit(chosen: Permit) { @slot.change(it => it.permit = chosen) }

pub fn set_parked(question: Question?) { @slot.change(it => it.parked = copy question) }
