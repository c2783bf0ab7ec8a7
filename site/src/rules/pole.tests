import ./clock { Span, at }
import ./sign { Plate, closure_sign }

pub fn car_under(plates: [Plate], permit: Permit, since: Str) -> Car {
  Car { signs: plates.map(plate => plate.sign()), permit, since: at(since), timed_from: at(since) }
}

fn effects(car: Car, when: Str) -> List<Effect> {
  car.signs.map(sign => car.effect(sign, at(when)))
}

const stadium: List<Plate> = [:commuters, :evenings, :game_days]

test "the evening sign lifts the permit sign, but not the game-day sign" {
  car = car_under(stadium, :visitor, "2027-01-08 12:00")
  expect effects(car, "2027-01-08 16:59") == [:forbids, :idle, :idle]
  expect effects(car, "2027-01-08 17:00") == [:lifted, :allows, :idle]
  expect effects(car, "2027-01-09 18:00") == [:lifted, :allows, :forbids]
}

test "a game pass stands in for a permit only while the game-day sign is in force" {
  car = car_under(stadium, :game_pass, "2027-01-08 12:00")
  expect effects(car, "2027-01-08 12:00") == [:forbids, :idle, :idle]
  expect effects(car, "2027-01-09 12:00") == [:lifted, :idle, :allows]
}

test "a limit counts from when its hours begin, for a car that came earlier" {
  car = car_under([:two_hours], :staff, "2027-01-08 06:30")
  expect effects(car, "2027-01-08 10:00") == [:counts]
  expect effects(car, "2027-01-08 10:01") == [:forbids]
}

test "a limit that runs out with its hours is kept, and one a minute sooner isn't" {
  expect effects(car_under([:two_hours], :staff, "2027-01-08 16:00"), "2027-01-08 18:00") == [:idle]
  expect effects(car_under([:two_hours], :staff, "2027-01-08 15:59"), "2027-01-08 18:00")
    == [:forbids]
}

test "a closure decides, wherever it hangs on the pole" (permit: Permit, place: u8) {
  noon = at("2027-01-09 12:00")
  closure = closure_sign("Burst pipe", Span { from: noon, until: noon + 1 })
  var car = car_under(stadium, permit, "2027-01-09 11:00")
  car.signs.insert(place % 4, closure)
  expect car.blocker(noon) == closure
}

// At 10:01 on this Saturday, which has a game, each of these forbids a visitor who came at 9:00.
const by_rank: List<Sign> = [
  closure_sign("Burst pipe", Span { from: at("2027-01-09 10:00"), until: at("2027-01-09 11:00") }),
  Sign { ..Plate.commuters.sign(), rule: :no_parking },
  Plate.game_days.sign(),
  Plate.commuters.sign(),
  Plate.half_hour.sign(),
]

test "of two signs that forbid a minute, the higher decides, whichever hangs on top" {
  higher = each(0..by_rank.size)
  for lower in by_rank[higher + 1..] {
    for signs in [[by_rank[higher], lower], [lower, by_rank[higher]]] {
      car = Car { ..car_under([], :visitor, "2027-01-09 09:00"), signs }
      expect effects(car, "2027-01-09 10:01") == [:forbids, :forbids]
      expect car.blocker(at("2027-01-09 10:01")) == by_rank[higher]
    }
  }
}

test "the dearer of two meters applies" {
  car = car_under([:meter, :garage_rate], :visitor, "2027-01-08 12:00")
  expect car.rate(at("2027-01-08 19:59")) == 200
  expect car.rate(at("2027-01-08 20:00")) == 150
}
