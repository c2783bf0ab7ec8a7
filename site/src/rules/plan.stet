// What a plan for a whole stay is, and what makes one better than another.
import ./availability { Availability }
import ./clock { Stay }
import ./lot { Lot }
import ./pole { is_allowed }
import ./question { Question, is_shut }
import ./verdict { Bill, is_owed, may_stay }

// `now` is the present minute, and `is_tracked` says that the question is the tracked stay's.
pub data Request { question: Question, hours: Availability, now: Int, is_tracked: Bool }

pub data Part { lot: Lot, stay: Stay, bill: Bill? }

// Whether the part would get a yes or a pay-until if it were asked about alone, and has that bill.
pub spec fn is_part(question: Question, part: Part) -> Bool {
  opaque

  alone = question.in_lot(part.lot, part.stay)
  car = alone.car()
  alone.car() returns _
    and part.stay.gap == question.stay.gap
    and may_stay(car, part.stay.back)
    and is_owed(part.bill, car, part.stay.back)
}

// Whether the parts go on, with a move between each and the next, until the return.
pub spec fn reaches_return(request: Request, parts: [Part]) -> Bool {
  parts.size > 0
    and parts[parts.size - 1].stay.back == request.question.stay.back
    and (every part in parts { is_part(request.question, part) })
    and every i in 1..parts.size {
      parts[i - 1].stay.back == parts[i].stay.arrive
        and parts[i - 1].lot != parts[i].lot
        and request.can_move_at(parts[i].stay.arrive)
    }
}

pub spec fn is_plan(request: Request, parts: [Part]) -> Bool {
  reaches_return(request, parts)
    and parts[0].stay.arrive == request.question.stay.arrive
    and request.can_start_in(parts[0].lot)
}

pub spec fn metered_in(parts: [Part]) -> Int { parts.sum(part => part.bill?.minutes else 0) }

// How far it is from lot to lot, beginning at `from`.
pub spec fn meters_through(from: Lot, parts: [Part]) -> Int {
  if parts.size == 0 { return 0 }
  from.meters_to(parts[0].lot) + meters_through(parts[0].lot, parts[1..])
}

// What plans are compared by, for a driver whose lot is `own`. The lowest is the best.
pub spec fn rank_of(own: Lot, parts: [Part]) -> (Int, Int, Int) {
  moves = parts.size - 1
  start = if parts.first()?.lot == own { 0 } else { 60 }
  (metered_in(parts) + 180 * moves + start, moves, meters_through(own, parts))
}

pub fn total_cents(parts: [Part]) -> Int { parts.sum(part => part.bill?.cents else 0) }

pub fn stays_in(parts: [Part], lot: Lot) -> Bool { parts.all(part => part.lot == lot) }

pub const quarter_hour = 15

pub fn Request.can_move_at(self, minute: Int) -> Bool {
  claim result
    == (minute.floor_mod(60) is 0 | 15 | 30 | 45
      and @hours.has(minute)
      and minute > @question.stay.arrive
      and minute < @question.stay.back
      and not minute < @now
      and not @question.stay.gap.has(minute))

  stay = @question.stay
  minute.floor_mod(quarter_hour) == 0
    and @hours.has(minute)
    and stay.arrive < minute < stay.back
    and @now <= minute
    and not stay.gap.has(minute)
}

pub fn Request.can_start_in(self, lot: Lot) -> Bool {
  claim result != (lot != @question.lot and (@is_tracked or @question.stay.arrive < @now))

  lot == @question.lot or (not @is_tracked and @now <= @question.stay.arrive)
}

// `minutes` are the metered ones, and those that moving or starting elsewhere counts as. Burdens
// are compared field by field.
pub data Burden { minutes: Int = 0, moves: Int = 0, meters: Int = 0 }

pub Burden is Ordered

pub fn Burden.plus(self, other: Burden) -> Burden {
  Burden {
    minutes: @minutes + other.minutes,
    moves: @moves + other.moves,
    meters: @meters + other.meters,
  }
}

pub fn burden_of_move(from: Lot, to: Lot) -> Burden {
  Burden { minutes: 180, moves: 1, meters: from.meters_to(to) }
}

pub fn burden_of_start(own: Lot, first: Lot) -> Burden {
  if first == own { Burden {} } else { Burden { minutes: 60, meters: own.meters_to(first) } }
}

// A plan may use just the parts that the page would allow if she asked, at the price that it gives.
pub proof fn parts_are_as_answered(question: Question, lot: Lot, stay: Stay) {
  require stay.gap == question.stay.gap

  spec verdict = question.in_lot(lot, stay).answer()
  claim is_part(question, Part { lot, stay, bill: verdict.bill() }) == (verdict is :yes | :pay(_))
}

// A driver who follows a plan has a lot for every minute, and is never in one that forbids it or is
// closed. At the minute of a move, that goes for both lots.
pub proof fn following_is_safe(request: Request, parts: [Part], minute: Int) {
  require is_plan(request, parts)
  require request.question.stay.arrive <= minute <= request.question.stay.back

  claim any part in parts { part.stay.arrive <= minute <= part.stay.back }
  claim every part in parts {
    if part.stay.arrive <= minute <= part.stay.back {
      is_allowed(request.question.in_lot(part.lot, part.stay).car(), minute)
        and not is_shut(part.lot, request.question.survey, minute)
    }
  }

  prove every i in 0..parts.size {
    if minute <= parts[i].stay.back {
      any part in parts { part.stay.arrive <= minute <= part.stay.back }
    }
  }
}

// She never has to be at the car when she can't be, and a car that's parked is left where it is
// until she can.
pub proof fn moves_can_be_made(request: Request, parts: [Part]) {
  require is_plan(request, parts)

  claim every i in 1..parts.size {
    request.hours.has(parts[i].stay.arrive) and request.now <= parts[i].stay.arrive
  }

  claim if request.hours.is_away { parts.size == 1 }
  claim if request.is_tracked or request.question.stay.arrive < request.now {
    parts[0].lot == request.question.lot
  }
}
