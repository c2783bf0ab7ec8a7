// What's known of the pole in each lot. It's remembered when the driver turns to another lot, so
// that she's never sent back to one where she has found a closure notice.
import json { Json }
import ./clock { Span }
import ./lot { Lot }
import ./sign { Plate, usual_plates }

// `notices` are the paper closure notices that the driver has found. They may overlap.
pub data Sighting { plates: List<Plate>, notices: List<Span> = [] } where is_in_order(notices)

pub Sighting is Json {
  version = 2
  fn upgrade(take old: SightingV1) -> Sighting {
    Sighting { plates: old.plates, notices: if old.notice is some(span) { [span] } else { [] } }
  }
}

// This is what was saved while a pole held one notice.
data SightingV1 { plates: List<Plate>, notice: Span? = none }
pub SightingV1 is Json

fn is_earlier(a: Span, b: Span) -> Bool {
  a.from < b.from or (a.from == b.from and a.until < b.until)
}

// The earliest comes first, and no two have the same times.
fn is_in_order(notices: [Span]) -> Bool {
  every i in 1..notices.size { is_earlier(notices[i - 1], notices[i]) }
}

fn in_order(notices: [Span]) -> List<Span> {
  claim is_in_order(result)
  claim every span: Span { result.has(span) == notices.has(span) }

  var sorted = notices.sorted_by(span => (span.from, span.until))
  sorted.dedup()
  sorted
}

pub spec fn is_closed(sighting: Sighting, minute: Int) -> Bool {
  any span in sighting.notices { span.has(minute) }
}

pub data Survey { seen: Map<Lot, Sighting> = Map() }

// A lot that the driver hasn't described is taken to have its usual signs.
pub fn Survey.at(self, lot: Lot) -> Sighting {
  @seen.get(lot) else Sighting { plates: usual_plates(lot) }
}

pub fn Survey.set_seen(edit self, lot: Lot, plate: Plate, is_seen: Bool) {
  claim every other in Plate.all {
    @at(lot).plates.has(other)
      == if other == plate { is_seen } else { (old self).at(lot).plates.has(other) }
  }

  claim @at(lot).notices == (old self).at(lot).notices
  claim every other in Lot.all { other == lot or @at(other) == (old self).at(other) }

  before = @at(lot)
  plates = Plate.all.filter(it => if it == plate { is_seen } else { before.plates.has(it) })
  @seen[lot] = Sighting { ..before, plates }
}

pub fn Survey.hang(edit self, lot: Lot, notice: Span) {
  spec before = (old self).at(lot)
  claim every span: Span {
    @at(lot).notices.has(span) == (span == notice or before.notices.has(span))
  }

  claim @at(lot).plates == before.plates
  claim every other in Lot.all { other == lot or @at(other) == (old self).at(other) }

  // Hanging a notice closes the lot for its times, and opens it for none.
  claim every minute: Int {
    is_closed(@at(lot), minute) == (notice.has(minute) or is_closed(before, minute))
  }

  @seen[lot] = Sighting { ..@at(lot), notices: in_order(@at(lot).notices + [notice]) }
}

pub fn Survey.take_down(edit self, lot: Lot, notice: Span) {
  spec before = (old self).at(lot)
  claim every span: Span {
    @at(lot).notices.has(span) == (span != notice and before.notices.has(span))
  }

  claim @at(lot).plates == before.plates
  claim every other in Lot.all { other == lot or @at(other) == (old self).at(other) }

  @seen[lot] = Sighting {
    ..@at(lot),
    notices: in_order(@at(lot).notices.filter(it => it != notice)),
  }
}

pub fn Survey.without_ended(self, now: Int) -> Survey {
  claim every lot in Lot.all {
    result.at(lot).plates == @at(lot).plates and every span: Span {
      result.at(lot).notices.has(span) == (@at(lot).notices.has(span) and now < span.until)
    }
  }

  // From now on, every lot is closed just when it would have been.
  claim every lot in Lot.all {
    every minute: Int {
      if now <= minute {
        is_closed(result.at(lot), minute) == is_closed(@at(lot), minute)
      }
    }
  }

  Survey { seen: Map.of(@seen.keys(), lot => (lot, @at(lot).without_ended(now))) }
}

fn Sighting.without_ended(self, now: Int) -> Sighting {
  Sighting { ..self, notices: in_order(@notices.filter(span => now < span.until)) }
}

// The lot's usual signs that the driver says she doesn't see.
pub fn Survey.missing(self, lot: Lot) -> List<Plate> {
  usual_plates(lot).filter(plate => not @at(lot).plates.has(plate))
}

test "signs keep their order on the pole, and ticking one twice hangs it once" {
  var survey = Survey {}
  survey.set_seen(:maple, :meter, true)
  survey.set_seen(:maple, :meter, true)
  survey.set_seen(:maple, :residents, false)
  expect survey.at(:maple).plates == [:meter, :weekends]
  expect survey.missing(:maple) == [:residents]
  expect survey.at(:garage).plates == [:garage_rate]
}
