import ./clock { at }
import ./question { Question, asking, seeing }

fn decider(question: Question) -> Text? {
  car = question.car()
  deciding_sign(car, roles_of(car, question.stay.back), question.answer())?.title
}

test "a yes is decided by the sign that lets the driver in" {
  expect decider(asking(:stadium, :commuter, "2027-01-08 18:00", "2027-01-08 20:00"))
    == "Commuter permits"
  expect decider(asking(:stadium, :visitor, "2027-01-08 18:00", "2027-01-08 20:00")) == "Evenings"
  expect decider(asking(:stadium, :game_pass, "2027-01-09 12:00", "2027-01-09 20:00"))
    == "Game days"
  expect decider(asking(:riverside, :visitor, "2027-01-09 12:00", "2027-01-09 20:00")) == "Weekends"
}

test "a yes under idle signs is decided by one that's off duty, and not by next week's closure" {
  expect decider(asking(:science, :visitor, "2027-01-18 12:00", "2027-01-18 13:00"))
    == "Staff permits"
}

test "a yes is decided by a sign that's in force, before one that's off duty" {
  expect decider(asking(:library, :accessible, "2027-01-08 19:00", "2027-01-08 19:30")) == "Meter"
}

test "of two waivers, the one that's needed first decides" {
  game_day = asking(:stadium, :game_pass, "2027-01-06 05:00", "2027-01-06 08:00")
  expect decider(seeing(game_day, [:commuters, :staff, :evenings, :game_days])) == "Evenings"
}

test "a payment is decided by the meter that charges" {
  question = asking(:library, :visitor, "2027-01-08 09:00", "2027-01-08 10:00")
  expect decider(question) == "Meter"
  expect decider(seeing(question, [:meter, :garage_rate])) == "Meter"
  expect decider(seeing(question, [])) is none
}

test "stretches cover the stay exactly, with the right effect at each end" (late: u16, long: u8) {
  arrive = at("2027-01-08 00:00") + late
  car = Car {
    ..asking(:library, :visitor, "2027-01-08 09:00", "2027-01-08 10:00").car(),
    since: arrive,
    timed_from: arrive,
  }

  back = arrive + 1 + Int(long) * 7
  for role in roles_of(car, back) {
    var next = arrive
    for stretch in role.stretches {
      expect stretch.span.from == next and stretch.span.until > next
      expect car.effect(role.sign, next) == stretch.effect
      expect car.effect(role.sign, stretch.span.until - 1) == stretch.effect
      next = stretch.span.until
    }

    expect next == back + 1
  }
}
