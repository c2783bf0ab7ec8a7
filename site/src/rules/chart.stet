// The figures behind the chart of a stay.
import ./advice { Advice }
import ./clock { Stay, day_length, hour }
import ./pole { Effect }
import ./roles { Stretch, stretches }

// What the answer means for the car: it's allowed, then perhaps charged, then perhaps forbidden.
pub fn overall(advice: Advice) -> List<Stretch> {
  stay = advice.question.stay
  stretches(stay.arrive, stay.back, minute => overall_at(advice, minute))
}

fn overall_at(advice: Advice, minute: Int) -> Effect {
  last = advice.verdict.last_minute(advice.question.stay.back) else return :forbids
  if minute > last { return :forbids }

  // The minute of leaving isn't paid for, nor is one that's skipped. Each is drawn like the one
  // before.
  drawn_as = advice.car.gap.minute_before(min(minute + 1, last))
  is_paid = advice.verdict.bill() is not none and advice.car.rate(drawn_as) > 0
  if is_paid { :charges } else { :allows }
}

// How far along the chart a minute begins. The minute of the return has its own share.
pub fn percent_along(stay: Stay, minute: Int) -> F64 {
  F64(minute - stay.arrive) * 100.0 / F64(stay.back + 1 - stay.arrive)
}

const most_ticks = 7
const spacings = [1, 5, 10, 30, hour, 2 * hour, 3 * hour, 6 * hour, 12 * hour]

// Round times to label the chart with.
pub fn ticks(stay: Stay) -> List<Int> {
  spacing = spacings.first_where(it => stay.back - stay.arrive < it * most_ticks) else day_length
  var found = List<Int>()
  for count in stay.arrive.ceil_div(spacing)..=stay.back.floor_div(spacing) {
    found.push(count * spacing)
  }

  found
}
