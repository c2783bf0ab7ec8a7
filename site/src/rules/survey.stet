// What's known of the pole in each lot. It's remembered when the driver turns to another lot, so
// that she's never sent back to one where she has found a closure notice.
import ./clock { Span }
import ./lot { Lot }
import ./sign { Plate, usual_plates }

// `notice` is a paper closure notice that the driver has found.
pub data Sighting { plates: List<Plate>, notice: Span? = none }

pub data Survey { seen: Map<Lot, Sighting> = Map() }

// A lot that the driver hasn't described is taken to have its usual signs.
pub fn Survey.at(self, lot: Lot) -> Sighting {
  @seen.get(lot) else Sighting { plates: usual_plates(lot) }
}

pub fn Survey.set_seen(edit self, lot: Lot, plate: Plate, is_seen: Bool) {
  before = @at(lot)
  plates = Plate.all.filter(it => if it == plate { is_seen } else { before.plates.has(it) })
  @seen[lot] = Sighting { ..before, plates }
}

pub fn Survey.set_notice(edit self, lot: Lot, notice: Span?) {
  @seen[lot] = Sighting { ..@at(lot), notice }
}

// The lot's usual signs that the driver says she doesn't see.
pub fn Survey.missing(self, lot: Lot) -> List<Plate> {
  usual_plates(lot).filter(plate => not @at(lot).plates.has(plate))
}

test "signs keep their order on the pole, and ticking one twice hangs it once" {
  var survey = Survey {}
  survey.set_seen(:maple, :meter, true)
  survey.set_seen(:maple, :meter, true)
  survey.set_seen(:maple, :residents, false)
  expect survey.at(:maple).plates == [:meter, :weekends]
  expect survey.missing(:maple) == [:residents]
  expect survey.at(:garage).plates == [:garage_rate]
}
