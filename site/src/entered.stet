// The signs and notices that the driver has entered, for every lot. While a car is parked they're
// saved with it, and the countdown and the answer both read that one copy.
import ./rules/clock { Span }
import ./rules/lot { Lot }
import ./rules/question { Question }
import ./rules/sign { Plate }
import ./rules/survey { Notice, Survey }
import ./saved

pub live survey = saved.parked?.survey else @in_tab

// `in_tab` is what this tab has when there's no car, and `shared` is what it last saw with one.
// They differ by the changes that haven't been saved with a car yet.
var in_tab = saved.parked?.survey else Survey {}
var shared = @in_tab
var shared_edition = if saved.parked is none { 0 } else { saved.edition }  // 0 is for none.

pub fn set_seen(lot: Lot, plate: Plate, is_seen: Bool) {
  @in_tab.set_seen(lot, plate, is_seen)
  share_with_car()
}

pub fn hang(lot: Lot, notice: Span) {
  @in_tab.hang(lot, notice)
  saved.note_hung(Notice { lot, span: notice })
  share_with_car()
}

pub fn take_down(lot: Lot, notice: Span) {
  @in_tab.take_down(lot, notice)
  saved.note_taken_down(Notice { lot, span: notice })
  share_with_car()
}

pub fn park(question: Question, now: Int) {
  saved.park(Question { ..question, survey: @survey }, @shared_edition, now)
}

// Any tab may park the car, change its signs or drive it away, and none of that loses a sign.
task follow_car {
  restart on saved.parked, saved.edition

  share_with_car()
}

fn share_with_car() {
  if saved.parked is none { return }
  if @in_tab != @survey { saved.merge_signs(@shared_edition, @shared, @in_tab) }
  if saved.parked is some(car) {
    @in_tab = car.survey
    @shared = car.survey
    @shared_edition = saved.edition
  }
}
