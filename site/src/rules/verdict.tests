import ./clock { at }
import ./pole { car_under }
import ./sign { Plate }

const stadium: List<Plate> = [:commuters, :evenings, :game_days]

test "a night is free until the game-day sign starts the next morning" {
  car = car_under(stadium, :visitor, "2027-01-08 18:00")
  move = Verdict.move(at("2027-01-09 05:59"), Plate.game_days.sign(), none)
  expect judge(car, at("2027-01-09 05:59")) == :yes
  expect judge(car, at("2027-01-09 06:00")) == move
  expect judge(car, at("2027-01-11 06:00")) == move
}

test "a restriction in the middle counts, though both ends of the stay are allowed" {
  car = car_under([:overnight], :staff, "2027-01-08 22:00")
  expect judge(car, at("2027-01-09 09:00"))
    == :move(at("2027-01-09 02:59"), Plate.overnight.sign(), none)
}

test "a car that's a minute early is refused" {
  expect judge(car_under(stadium, :visitor, "2027-01-08 16:59"), at("2027-01-08 20:00"))
    == :no(Plate.commuters.sign())
}

test "paying stops when the meter does, and is rounded up to a cent" {
  (from, until) = (at("2027-01-08 18:50"), at("2027-01-08 20:00"))
  expect judge(car_under([:meter], :visitor, "2027-01-08 18:50"), at("2027-01-08 23:00"))
    == :pay(Bill { from, until, minutes: 70, cents: 234 })
}

test "a Sunday and a holiday in the middle of a stay cost nothing" {
  (from, until) = (at("2027-01-16 19:00"), at("2027-01-19 08:30"))
  expect judge(car_under([:meter], :visitor, "2027-01-16 19:00"), until)
    == :pay(Bill { from, until, minutes: 90, cents: 300 })
}

test "a car that has to move pays only until then" {
  (from, until) = (at("2027-01-08 09:00"), at("2027-01-08 11:00"))
  bill = Bill { from, until, minutes: 120, cents: 400 }
  car = car_under([:two_hours, :meter], :visitor, "2027-01-08 09:00")
  expect judge(car, until) == :pay(bill)
  expect judge(car, at("2027-01-08 15:00")) == :move(until, Plate.two_hours.sign(), bill)
}

test "a pole with no signs allows anything" {
  expect judge(car_under([], :visitor, "2027-01-08 09:00"), at("2027-01-15 09:00")) == :yes
}
