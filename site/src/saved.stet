// What the browser remembers: the driver's permit and hours, where she has left her car, and with
// it the signs that she has entered.
import json { Json }
import storage
import ./rules/availability { Availability }
import ./rules/question { Question }
import ./rules/sign { Permit }
import ./rules/survey { Notice, Survey }
import ./rules/visit { tracked_after }

// Until she says otherwise, the driver has no permit, which is the guess that can't get her towed.
// `edition` goes up whenever the signs change. Each edition is a change to the one before it, back
// as far as `fresh_start`, which came from a tab that didn't have the earlier ones.
// `taken_down` has each notice that she has taken down and not hung again, which another tab may
// still hold.
data Saved {
  permit: Permit = :visitor,
  parked: Question? = none,
  edition: Int = 1,
  fresh_start: Int = 0,
  taken_down: List<Notice> = [],
  hours: Availability = Availability {},
}

Saved is Json { is_saved = true }

live slot = storage.slot("parking", Saved {})

pub live permit = @slot.value.permit
pub live hours = @slot.value.hours
pub live parked = @slot.value.parked
pub live edition = @slot.value.edition

pub fn set_permit(chosen: Permit) { @slot.change(it => it.permit = chosen) }

pub fn set_hours(chosen: Availability) { @slot.change(it => it.hours = chosen) }

pub fn note_hung(notice: Notice) {
  @slot.change(it => it.taken_down.retain(other => other != notice))
}

pub fn note_taken_down(notice: Notice) {
  @slot.change(it => it.taken_down.push_unique(copy notice))
}

// The question's signs grew from the edition `seen`. If a car is parked already, its signs stay,
// since another tab may just have added to them, and its visit may go on.
pub fn park(question: Question, seen: Int, now: Int) {
  @slot.change(it => {
    if it.parked is none {
      if seen != it.edition { it.fresh_start = it.edition + 1 }
      it.edition += 1
    }

    var tracked = tracked_after(it.parked, question, now)
    if it.parked is some(car) { tracked.survey = car.survey }
    tracked.survey.take_down_all(it.taken_down)
    it.parked = tracked
  })
}

pub fn drive_away() { @slot.change(it => it.parked = none) }

// Takes in the changes by which a tab turned `before`, which is the edition `seen`, into `after`.
pub fn merge_signs(seen: Int, before: Survey, after: Survey) {
  @slot.change(it => if edit it.parked is some(car) {
    // Signs that were started afresh never had `before`, so all that is in it is new.
    known = if seen < it.fresh_start { Survey {} } else { before }
    unmerged = copy car.survey
    car.survey.merge(known, after)
    car.survey.take_down_all(it.taken_down)
    if car.survey != unmerged { it.edition += 1 }
  })
}
