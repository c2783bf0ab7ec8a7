// Parking, moving and leaving, which change both the tracked stay and the question on the screen.
import ./asked
import ./example
import ./now
import ./rules/form { Form }
import ./rules/lot { Lot }
import ./rules/question { Question }
import ./saved
import ./tracked

// A stay can be tracked if it's her own, it's under way and it isn't refused.
pub live can_park = not example.is_open
  and asked.question is some(shown)
  and shown.stay.arrive <= now.minute <= shown.stay.back
  and asked.verdict is not some(:no(_))
  and not asked.shows_tracked

pub fn park() {
  if @can_park { track(asked.question else return) }
}

pub fn move_to(lot: Lot) {
  if tracked.prompts.first_where(it => it.lot() == lot) is some(:button(moved)) { track(moved) }
}

fn track(question: Question) {
  saved.track(question, now.minute)
  show_stay()
}

pub fn show_stay() {
  question = saved.tracked_question else return
  asked.show_own(Form.asking(question))
  saved.set_permit(question.permit)
}

pub fn drive_away() {
  if asked.shows_tracked {
    asked.show_own(Form { lot: asked.form.lot, permit: asked.form.permit })
  }

  saved.drive_away()
}
