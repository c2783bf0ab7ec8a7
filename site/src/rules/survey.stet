// What's known of the pole in each lot. It's remembered when the driver turns to another lot, so
// that she's never sent back to one where she has found a closure notice.
import ./clock { Span }
import ./lot { Lot }
import ./sign { Plate, usual_plates }

// `notice` is a paper closure notice that the driver has found.
pub data Sighting { plates: List<Plate>, notice: Span? = none }

pub spec fn is_closed(sighting: Sighting, minute: Int) -> Bool {
  sighting.notice is some(span) and span.has(minute)
}

pub data Survey { seen: Map<Lot, Sighting> = Map() }

// A lot that the driver hasn't described is taken to have its usual signs.
pub fn Survey.at(self, lot: Lot) -> Sighting {
  @seen.get(lot) else Sighting { plates: usual_plates(lot) }
}

pub fn Survey.set_seen(edit self, lot: Lot, plate: Plate, is_seen: Bool) {
  claim every other in Plate.all {
    @at(lot).plates.has(other)
      == if other == plate { is_seen } else { (old self).at(lot).plates.has(other) }
  }

  claim @at(lot).notice == (old self).at(lot).notice
  claim every other in Lot.all { other == lot or @at(other) == (old self).at(other) }

  before = @at(lot)
  plates = Plate.all.filter(it => if it == plate { is_seen } else { before.plates.has(it) })
  @seen[lot] = Sighting { ..before, plates }
}

pub fn Survey.set_notice(edit self, lot: Lot, notice: Span?) {
  claim @at(lot).notice == notice and @at(lot).plates == (old self).at(lot).plates
  claim every other in Lot.all { other == lot or @at(other) == (old self).at(other) }

  // Hanging a notice closes the lot for its times, and opens it for none.
  claim if notice is some(span) {
    every minute: Int {
      is_closed(@at(lot), minute) == (span.has(minute) or is_closed((old self).at(lot), minute))
    }
  }

  @seen[lot] = Sighting { ..@at(lot), notice }
}

// Takes in the changes by which another tab turned `before` into `after`.
pub fn Survey.merge(edit self, before: Survey, after: Survey) {
  for lot, sighting in after.seen {
    @seen[lot] = if @seen.has(lot) { @at(lot).merged(before.at(lot), sighting) } else { sighting }
  }
}

fn Sighting.merged(self, before: Sighting, after: Sighting) -> Sighting {
  // What only one side has changed is as that side left it.
  claim every plate in Plate.all {
    if @plates.has(plate) == before.plates.has(plate) {
      result.plates.has(plate) == after.plates.has(plate)
    } else {
      result.plates.has(plate) == @plates.has(plate)
    }
  }

  claim if @notice == before.notice { result.notice == after.notice }
  claim if after.notice == before.notice { result.notice == @notice }

  // No minute of a new notice is lost, whichever side hung it.
  claim every side in [self, after] {
    if side.notice != before.notice and side.notice is some(hung) {
      result.notice is some(kept) and kept.from <= hung.from and hung.until <= kept.until
    }
  }

  // The lot is closed only when a notice that one side has says so.
  claim every minute: Int {
    if is_closed(result, minute) { is_closed(self, minute) or is_closed(after, minute) }
  }

  plates = Plate.all.filter(it => {
    if after.plates.has(it) == before.plates.has(it) {
      @plates.has(it)
    } else {
      after.plates.has(it)
    }
  })

  if @notice == before.notice { return Sighting { plates, notice: after.notice } }
  if after.notice == before.notice { return Sighting { plates, notice: @notice } }

  // A pole has room for one notice, so two become one that covers both.
  notice = match (@notice, after.notice) {
    (some(a), some(b)) => some(Span { from: min(a.from, b.from), until: max(a.until, b.until) })
    (only, none) | (none, only) => only
  }

  Sighting { plates, notice }
}

// The usual signs, with just those notices that have ended by this minute.
pub fn Survey.notices_over_by(self, minute: Int) -> Survey {
  var over = Survey {}
  for lot, sighting in @seen {
    if sighting.notice is some(span) and span.until <= minute { over.set_notice(lot, span) }
  }

  over
}

// The lot's usual signs that the driver says she doesn't see.
pub fn Survey.missing(self, lot: Lot) -> List<Plate> {
  usual_plates(lot).filter(plate => not @at(lot).plates.has(plate))
}

test "signs keep their order on the pole, and ticking one twice hangs it once" {
  var survey = Survey {}
  survey.set_seen(:maple, :meter, true)
  survey.set_seen(:maple, :meter, true)
  survey.set_seen(:maple, :residents, false)
  expect survey.at(:maple).plates == [:meter, :weekends]
  expect survey.missing(:maple) == [:residents]
  expect survey.at(:garage).plates == [:garage_rate]
}
