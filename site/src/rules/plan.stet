// What a plan for a whole stay is, and what makes one better than another.
import ./availability { Availability }
import ./clock { Stay }
import ./lot { Lot }
import ./question { Question }
import ./verdict { Bill }

// `now` is the present minute, and `is_tracked` says that the question is the tracked stay's.
pub data Request { question: Question, hours: Availability, now: Int, is_tracked: Bool }

pub data Part { lot: Lot, stay: Stay, bill: Bill? }

pub fn total_cents(parts: [Part]) -> Int { parts.sum(part => part.bill?.cents else 0) }

pub fn stays_in(parts: [Part], lot: Lot) -> Bool { parts.all(part => part.lot == lot) }

const quarter_hour = 15

pub fn Request.can_move_at(self, minute: Int) -> Bool {
  stay = @question.stay
  minute.floor_mod(quarter_hour) == 0
    and @hours.has(minute)
    and stay.arrive < minute < stay.back
    and @now <= minute
    and not stay.gap.has(minute)
}

pub fn Request.can_start_in(self, lot: Lot) -> Bool {
  lot == @question.lot or (not @is_tracked and @now <= @question.stay.arrive)
}

// `minutes` are the metered ones, and those that moving or starting elsewhere counts as. Burdens
// are compared field by field.
pub data Burden { minutes: Int = 0, moves: Int = 0, meters: Int = 0 }

pub Burden is Ordered

pub fn Burden.plus(self, other: Burden) -> Burden {
  Burden {
    minutes: @minutes + other.minutes,
    moves: @moves + other.moves,
    meters: @meters + other.meters,
  }
}

pub fn burden_of_move(from: Lot, to: Lot) -> Burden {
  Burden { minutes: 180, moves: 1, meters: from.meters_to(to) }
}

pub fn burden_of_start(own: Lot, first: Lot) -> Burden {
  if first == own { Burden {} } else { Burden { minutes: 60, meters: own.meters_to(first) } }
}
