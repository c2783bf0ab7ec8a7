// The role that each sign plays in a stay, and which of them decides it.
import ./clock { Span }
import ./pole { Car, Effect, asks, dearest_rate, is_metered }
import ./sign { Sign }
import ./verdict { Verdict }

pub data Stretch { span: Span, effect: Effect }

// Cuts the minutes from `first` to `last` into stretches, each of which has one effect.
pub fn stretches(first: Int, last: Int, effect_at: fn(Int) -> Effect) -> List<Stretch> {
  var found = List<Stretch>()
  var from = first, effect = effect_at(first)
  for minute in first + 1..=last {
    next = effect_at(minute)
    if next == effect { continue }
    found.push(Stretch { span: Span { from, until: minute }, effect })
    from = minute
    effect = next
  }

  found.push(Stretch { span: Span { from, until: last + 1 }, effect })
  found
}

pub data Role { sign: Sign, stretches: List<Stretch> }

pub fn roles_of(car: Car, back: Int) -> List<Role> {
  car.signs.map(sign => Role {
    sign,
    stretches: stretches(car.since, back, it => car.effect(sign, it)),
  })
}

// The first stretch in which the sign has this effect.
pub fn Role.first(self, effect: Effect) -> Span? {
  @stretches.first_where(stretch => stretch.effect == effect)?.span
}

pub fn Role.is_idle(self) -> Bool { @stretches.all(stretch => stretch.effect == :idle) }

// `roles` are those of the car's signs in the stay that `verdict` is about.
pub fn deciding_sign(car: Car, roles: [Role], verdict: Verdict) -> Sign? {
  claim if verdict is :no(sign) | :move(_, sign, _) { result == sign }
  claim if verdict is :pay(bill) and is_metered(car, bill.from) {
    result is some(sign)
      and car.signs.has(sign)
      and asks(car, sign, bill.from) == dearest_rate(car, bill.from)
  }

  match verdict {
    :no(sign) | :move(_, sign, _) => sign
    :pay(bill) => car.signs.max_by(sign => car.charge(sign, bill.from))
    :yes => waiver_relied_on(car, roles) else return nearest_miss(roles)
  }
}

fn waiver_relied_on(car: Car, roles: [Role]) -> Sign? {
  minute = try roles.filter_map(role => role.first(:lifted)?.from).min()
  car.signs.first_where(sign => car.is_waiver(sign, minute))
}

// Of the signs that could have stopped the driver or charged her, one that's in force comes first.
fn nearest_miss(roles: [Role]) -> Sign? {
  threats = roles.filter(role => role.sign.rule is not :no_permit_needed | :closed)
  (threats.first_where(role => not role.is_idle()) else try threats.first()).sign
}
