// The note beside each sign, which says what it means for this stay.
import ../rules/calendar
import ../rules/clock { Stay, day_of }
import ../rules/roles { Role }
import ../rules/schedule { Schedule }
import ../rules/sign { Permit, Rule }
import ./times { moment_text }

pub fn note(role: Role, permit: Permit, stay: Stay, now: Int) -> Text {
  if role.first(:forbids) is some(span) { return "Rules you out {starting(span.from, stay, now)}." }
  if role.first(:charges) is some(span) {
    if span.from == stay.back { return "Starts charging just as you leave." }
    return "Charges you {starting(span.from, stay, now)}."
  }

  if role.first(:counts) is not none { return "You stay within this limit." }
  if role.first(:lifted) is not none { return "Would rule you out, but another sign lifts it." }
  span = role.first(:allows) else return why_idle(role.sign.schedule, stay)
  if role.sign.rule != :no_permit_needed { return welcome(role.sign.rule, permit) }

  until = if span.until > stay.back { "you're back" } else { moment_text(span.until, now) }
  "Waives permits {starting(span.from, stay, now)} until {until}."
}

fn starting(minute: Int, stay: Stay, now: Int) -> Text {
  if minute == stay.arrive { "from when you arrive" } else { "from {moment_text(minute, now)}" }
}

fn welcome(rule: Rule, permit: Permit) -> Text {
  match rule {
    :game_pass_only => "Your game pass lets you in."
    :permits_only(_) => "Your {permit.title} permit is listed."
    else => "Your {permit.title} permit is exempt."
  }
}

fn why_idle(schedule: Schedule, stay: Stay) -> Text {
  if schedule is :once(span) {
    return if span.from > stay.back {
      "Starts after you're back."
    } else {
      "Over before you arrive."
    }
  }

  for day in day_of(stay.arrive)..=day_of(stay.back) {
    if day_off(schedule, day) is some(name) {
      return "Not in force during your stay. It's off for {name}."
    }
  }

  "Not in force during your stay."
}

fn day_off(schedule: Schedule, day: Int) -> Str? {
  match schedule {
    :repeating(:work_days | :shop_days, _) => calendar.holiday_on(day)
    :repeating(:class_days, _) => calendar.holiday_on(day) else return calendar.break_on(day)
    else => none
  }
}
