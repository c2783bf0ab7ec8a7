// The signs and notices that the driver has entered, for every lot. While a car is parked they're
// saved with it, and the countdown and the answer both read that one copy.
import ./rules/clock { Span }
import ./rules/lot { Lot }
import ./rules/sign { Plate }
import ./rules/survey { Survey }
import ./saved

pub live survey = saved.parked?.survey else @in_tab

// What's used while there's no car to save them with.
var in_tab = Survey {}

pub fn set_seen(lot: Lot, plate: Plate, is_seen: Bool) {
  @in_tab = @survey
  @in_tab.set_seen(lot, plate, is_seen)
  saved.set_survey(@in_tab)
}

pub fn set_notice(lot: Lot, notice: Span?) {
  @in_tab = @survey
  @in_tab.set_notice(lot, notice)
  saved.set_survey(@in_tab)
}

// The signs stay when the car leaves, whichever tab says that it has.
task follow_car {
  restart on saved.parked

  @in_tab = @survey
}
