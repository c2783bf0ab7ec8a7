// Reads a pole of signs at one minute.
import ./clock { Gap }
import ./sign { Permit, Sign, rank }

// Any car that's asked about, whose stay under these signs begins at the minute `since`. Time
// limits count from `timed_from`, which is earlier if the car was there already.
pub data Car { signs: List<Sign>, permit: Permit, since: Int, timed_from: Int, gap: Gap = Gap {} }

// The rules of parking, as README.md gives them. They're written apart from the code that follows
// them, and every claim about an answer is in their terms.
pub spec fn breaks(car: Car, sign: Sign, minute: Int) -> Bool {
  match sign.rule {
    :closed | :no_parking => sign.schedule.covers(minute)
    :game_pass_only => sign.schedule.covers(minute) and car.permit != :game_pass
    :permits_only(permits) => sign.schedule.covers(minute)
      and not permits.has(car.permit)
      and not any other in car.signs { other.schedule.covers(minute) and waives(other, car.permit) }
    :time_limit(limit, exempt) => not exempt.has(car.permit)
      and minute - car.timed_from > limit
      and every earlier in minute - limit - 1..minute { sign.schedule.covers(earlier) }
    :no_permit_needed | :meter(_, _) => false
  }
}

spec fn waives(sign: Sign, permit: Permit) -> Bool {
  sign.rule == :no_permit_needed or (sign.rule == :game_pass_only and permit == :game_pass)
}

pub spec fn is_allowed(car: Car, minute: Int) -> Bool {
  every sign in car.signs { not breaks(car, sign, minute) }
}

// Whether `sign` comes before `other` in README.md's order. It doesn't use `rank`, so that a slip
// there can't change the claims too.
spec fn outranks(sign: Sign, other: Sign) -> Bool {
  match sign.rule {
    :closed => other.rule is not :closed
    :no_parking => other.rule is :game_pass_only | :permits_only(_) | :time_limit(_, _)
    :game_pass_only => other.rule is :permits_only(_) | :time_limit(_, _)
    :permits_only(_) => other.rule is :time_limit(_, _)
    :time_limit(_, _) | :no_permit_needed | :meter(_, _) => false
  }
}

// Whether `sign` forbids this minute, and no sign that outranks it does.
pub spec fn decides(car: Car, sign: Sign, minute: Int) -> Bool {
  car.signs.has(sign)
    and breaks(car, sign, minute)
    and every other in car.signs { not (breaks(car, other, minute) and outranks(other, sign)) }
}

// No meter runs for a minute that the clocks skip.
pub spec fn is_metered(car: Car, minute: Int) -> Bool {
  not car.gap.has(minute) and any sign in car.signs {
    sign.rule is :meter(_, exempt) and not exempt.has(car.permit) and sign.schedule.covers(minute)
  }
}

// The hourly rate that one sign asks of this car at this minute.
pub spec fn asks(car: Car, sign: Sign, minute: Int) -> Int {
  if car.gap.has(minute) { return 0 }
  match sign.rule {
    :meter(rate, exempt) if not exempt.has(car.permit) and sign.schedule.covers(minute) => rate
    else => 0
  }
}

pub spec fn dearest_rate(car: Car, minute: Int) -> Int {
  car.signs.map(sign => asks(car, sign, minute)).max() else 0
}

// What one sign means for a car at one minute. A sign is `lifted` while another waives its permits.
pub type Effect = idle | allows | lifted | counts | charges | forbids

pub fn Car.effect(self, sign: Sign, minute: Int) -> Effect {
  claim (result == :forbids) == breaks(self, sign, minute)

  if @has_overstayed(sign, minute) { return :forbids }
  if not sign.schedule.covers(minute) { return :idle }
  match sign.rule {
    :closed | :no_parking => :forbids
    :game_pass_only => if @permit == :game_pass { :allows } else { :forbids }
    :no_permit_needed => :allows
    :permits_only(permits) if permits.has(@permit) => :allows
    :permits_only(_) => if @signs.any(it => @is_waiver(it, minute)) { :lifted } else { :forbids }
    :time_limit(_, exempt) => if exempt.has(@permit) { :allows } else { :counts }
    :meter(_, exempt) => if exempt.has(@permit) { :allows } else { :charges }
  }
}

pub fn Car.is_waiver(self, sign: Sign, minute: Int) -> Bool {
  match sign.rule {
    :no_permit_needed => sign.schedule.covers(minute)
    :game_pass_only => @permit == :game_pass and sign.schedule.covers(minute)
    else => false
  }
}

// A limit counts only the minutes for which its sign is in force, and starts afresh after a gap.
fn Car.has_overstayed(self, sign: Sign, minute: Int) -> Bool {
  :time_limit(limit, exempt) = sign.rule else return false
  if exempt.has(@permit) or minute - @timed_from <= limit { return false }
  for earlier in minute - limit - 1..minute {
    if not sign.schedule.covers(earlier) { return false }
  }

  true
}

// The highest-ranking sign that forbids this minute, if any does.
pub fn Car.blocker(self, minute: Int) -> Sign? {
  claim (result is none) == is_allowed(self, minute)
  claim if result is some(sign) { decides(self, sign, minute) }

  var found: Sign? = none
  for sign in @signs {
    if @effect(sign, minute) != :forbids { continue }
    if found is some(other) and rank(other.rule) >= rank(sign.rule) { continue }
    found = sign
  }

  found
}

// What one sign charges for this minute, in cents an hour.
pub fn Car.charge(self, sign: Sign, minute: Int) -> Int {
  claim result == asks(self, sign, minute)

  :meter(rate, _) = sign.rule else return 0
  if @effect(sign, minute) == :charges and not @gap.has(minute) { rate } else { 0 }
}

// Nobody pays two meters for one space, so the dearest applies.
pub fn Car.rate(self, minute: Int) -> Int {
  claim result >= 0 and (result > 0) == is_metered(self, minute)
  claim result == dearest_rate(self, minute)

  var dearest = 0
  for sign in @signs { dearest = max(dearest, @charge(sign, minute)) }
  dearest
}
