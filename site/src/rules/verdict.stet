// Works through a stay, one minute after another, and gives the answer.
import ./clock { hour }
import ./pole { Car, dearest_rate, decides, is_allowed, is_metered }
import ./sign { Sign }

// The meter runs for some or all of the minutes from `from` up to `until`.
pub data Bill { from: Int, until: Int, minutes: Int, cents: Int }

pub type Verdict =
  | yes
  | pay(bill: Bill)
  | move(last_minute: Int, sign: Sign, bill: Bill?)
  | no(sign: Sign)

pub data Restriction { minute: Int, sign: Sign }

// Whether the car may stand at every minute from its arrival to `last`, including both.
pub spec fn may_stay(car: Car, last: Int) -> Bool {
  every minute in car.since..=last { is_allowed(car, minute) }
}

// Time is paid for up to the moment of leaving, so the minute `until` costs nothing.
pub spec fn is_free(car: Car, from: Int, until: Int) -> Bool {
  every minute in from..until { not is_metered(car, minute) }
}

// Whether the bill begins at the first metered minute before `leaving`, and ends after the last.
spec fn fits(bill: Bill, car: Car, leaving: Int) -> Bool {
  car.since <= bill.from < bill.until <= leaving
    and is_free(car, car.since, bill.from)
    and is_metered(car, bill.from)
    and is_metered(car, car.gap.minute_before(bill.until))
    and is_free(car, bill.until, leaving)
}

// Whether the bill counts the metered minutes before `leaving`, and asks a sixtieth of the hourly
// rate for each, with less than a cent added in all.
spec fn adds_up(bill: Bill, car: Car, leaving: Int) -> Bool {
  rates = range_list(car.since, leaving).sum(minute => dearest_rate(car, minute))
  bill.minutes == range_list(car.since, leaving).count(minute => is_metered(car, minute))
    and rates <= bill.cents * 60 < rates + 60
}

// Whether `owed` is just what the car owes when it leaves.
pub spec fn is_owed(owed: Bill?, car: Car, leaving: Int) -> Bool {
  bill = owed else return is_free(car, car.since, leaving)
  fits(bill, car, leaving) and adds_up(bill, car, leaving)
}

pub fn judge(car: Car, back: Int) -> Verdict {
  require car.since <= back and not car.gap.has(car.since)

  claim (result is :yes) == (may_stay(car, back) and is_free(car, car.since, back))
  claim if result is :pay(bill) { may_stay(car, back) and is_owed(bill, car, back) }
  claim if result is :no(sign) { decides(car, sign, car.since) }

  // The move-by time is the last minute that the clock shows before the first restriction.
  claim if result is :move(last, sign, _) {
    car.since <= last and any first in last + 1..=back {
      last == car.gap.minute_before(first)
        and may_stay(car, first - 1)
        and decides(car, sign, first)
    }
  }

  // A driver who watches the clock for it will see it come.
  claim if result is :move(last, _, _) { not car.gap.has(last) }

  claim if result is :move(last, _, owed) { is_owed(owed, car, last) }

  restriction = first_restriction(car, back) else {
    return if bill_for(car, back) is some(bill) { :pay(bill) } else { :yes }
  }

  if restriction.minute == car.since { return :no(restriction.sign) }
  last = car.gap.minute_before(restriction.minute)
  :move(last, restriction.sign, bill_for(car, last))
}

pub fn first_restriction(car: Car, last: Int) -> Restriction? {
  claim (result is none) == may_stay(car, last)
  claim if result is some(found) {
    car.since <= found.minute <= last
      and may_stay(car, found.minute - 1)
      and decides(car, found.sign, found.minute)
  }

  for minute in car.since..=last {
    if car.blocker(minute) is some(sign) { return Restriction { minute, sign } }
  }

  none
}

// Each metered minute costs a sixtieth of the hourly rate, and the total is rounded up to a cent.
fn bill_for(car: Car, leaving: Int) -> Bill? {
  claim (result is none) == is_free(car, car.since, leaving)
  claim is_owed(result, car, leaving)

  var from = 0, until = 0, minutes = 0, rates = 0
  for minute in car.since..leaving {
    // The bill so far fits the minutes that have been read.
    invariant minutes == range_list(car.since, minute).count(it => is_metered(car, it))
    invariant rates == range_list(car.since, minute).sum(it => dearest_rate(car, it))
    invariant if minutes == 0 {
      is_free(car, car.since, minute)
    } else {
      car.since <= from < until <= leaving
        and car.gap.minute_before(until) < minute
        and is_free(car, car.since, from)
        and is_metered(car, from)
        and is_metered(car, car.gap.minute_before(until))
        and is_free(car, until, minute)
    }

    rate = car.rate(minute)
    if rate == 0 { continue }
    if minutes == 0 { from = minute }
    until = min(car.gap.later(minute, 1), leaving)
    minutes += 1
    rates += rate
  }

  if minutes == 0 { return none }
  Bill { from, until, minutes, cents: rates.ceil_div(hour) }
}

// Whatever the hours and the exemptions, nobody is asked for nothing at a meter that's running, or
// for more than the dearest sign would ask for the whole time.
pub proof fn price_is_fair(bill: Bill, car: Car, leaving: Int, dearest: Int) {
  require is_owed(bill, car, leaving)
  require every sign in car.signs {
    if sign.rule is :meter(rate, _) { rate <= dearest }
  }

  claim bill.cents > 0 and bill.cents * 60 < dearest * (leaving - car.since) + 60

  prove 0 < dearest_rate(car, bill.from) <= dearest

  prove range_list(car.since, leaving)[bill.from - car.since] == bill.from

  sum_bounds(range_list(car.since, leaving), minute => dearest_rate(car, minute), 0, dearest)
}

// The last minute at which the car may stand, of a stay that's meant to end at `back`.
pub fn Verdict.last_minute(self, back: Int) -> Int? {
  match self {
    :yes | :pay(_) => back
    :move(last, _, _) => last
    :no(_) => none
  }
}

pub fn Verdict.bill(self) -> Bill? {
  match self {
    :pay(bill) => bill
    :move(_, _, bill) => bill
    :yes | :no(_) => none
  }
}
