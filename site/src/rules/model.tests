// A parking warden who knows each sign by heart, carries the almanac, and walks past once a minute.
// The warden shares no rule with the page, so a slip in a sign or in the calendar shows up here.
import sim
import time { Date }
import ./almanac { almanac_for }
import ./clock { at }
import ./pole { Car }
import ./sign { Permit, Plate }
import ./verdict { judge }

pub const booklet = almanac_for(2026, 2028)

fn is_posted(plate: Plate, minute: Int) -> Bool {
  (day, hour) = (minute / 1440, minute % 1440 / 60)
  weekday = Date.from_day_number(day).weekday()
  is_open = not booklet.holidays.has(day)
  match plate {
    :commuters | :residents | :garage_rate => true
    :staff => weekday <= 5 and is_open and 7 <= hour < 18
    :any_permit => weekday <= 5 and is_open and not booklet.breaks.has(day) and 7 <= hour < 17
    :two_hours => weekday <= 5 and is_open and 8 <= hour < 18
    :half_hour => 7 <= hour < 22
    :meter => weekday <= 6 and is_open and 8 <= hour < 20
    :evenings => hour >= 17 or hour < 7
    :weekends => weekday >= 6
    :game_days => booklet.games.has(day) and 6 <= hour < 23
    :game_eves =>
      (hour >= 22 and booklet.games.has(day + 1)) or (hour < 6 and booklet.games.has(day))
    :overnight => 3 <= hour < 6
    :sweeping => weekday == 2 and 9 <= hour < 11
  }
}

fn gets_ticket(posted: [Plate], permit: Permit) -> Bool {
  if posted.any(it => it is :game_eves | :overnight | :sweeping) { return true }
  if posted.has(:game_days) { return permit != :game_pass }
  if posted.has(:evenings) or posted.has(:weekends) or permit == :accessible { return false }
  (posted.has(:commuters) and permit is not :commuter | :staff)
    or (posted.has(:staff) and permit != :staff)
    or (posted.has(:residents) and permit != :resident)
    or (posted.has(:any_permit) and permit is :visitor | :game_pass)
}

// Gives the last minute without a ticket, and the cents that are owed by then.
// The car had already stood there for `stood` minutes, in which the warden only chalked it.
pub fn patrol(
  plates: [Plate],
  permit: Permit,
  arrive: Int,
  back: Int,
  stood: Int = 0,
) -> (Int?, Int) {
  rounds = List.filled_by(stood + max(back + 1 - arrive, 0), i => arrive - stood + i)
  patrol_at(plates, permit, rounds, stood: stood)
}

// `rounds` are the times that the clock shows as the warden goes past.
pub fn patrol_at(plates: [Plate], permit: Permit, rounds: [Int], stood: Int = 0) -> (Int?, Int) {
  var last: Int? = none, long_chalk = 0, short_chalk = 0, owed = 0, rate = 0
  for round, minute in rounds {
    posted = plates.filter(plate => is_posted(plate, minute))
    if round >= stood {
      if long_chalk > 120 or short_chalk > 30 or gets_ticket(posted, permit) { break }
      last = minute
      if round > stood { owed += rate }
    }

    long_chalk = if posted.has(:two_hours) and permit != :accessible { long_chalk + 1 } else { 0 }
    short_chalk = if posted.has(:half_hour) { short_chalk + 1 } else { 0 }
    rate = 0
    if posted.has(:garage_rate) and permit != :staff { rate = 150 }
    if posted.has(:meter) and permit != :accessible { rate = 200 }
  }

  (last, (owed + 59) / 60)
}

fn check(plates: [Plate], permit: Permit, arrive: Int, back: Int) {
  car = Car { signs: plates.map(plate => plate.sign()), permit, since: arrive, timed_from: arrive }

  verdict = judge(car, back)
  expect (verdict.last_minute(back), verdict.bill()?.cents else 0)
    == patrol(plates, permit, arrive, back)
}

test "any pole gives the warden's answer" (plates: (Plate, Plate, Plate), permit: Permit) {
  arrive = at("2027-01-01 00:00") + Sim.below(365 * 1440)
  check([plates.0, plates.1, plates.2], permit, arrive, arrive + 1 + Sim.below(2 * 1440))
}

// This week has the end of a break, a Wednesday game and a Saturday game.
test "each sign alone gives the warden's answer, over a week" {
  set_time_limit(120s)
  plate = each(Plate.all)
  arrive = at("2027-01-03 12:00")
  for permit in Permit.all {
    for start in arrive..arrive + 7 * 1440 by 13 * 60 + 7 {
      check([plate], permit, start, start + 14 * 60)
    }
  }
}
