import ./clock { at }
import ./zone { fall, spring }

// The deadline is on the clock's face, and `now` is in UTC.
fn left(zone: Zone, deadline: Str, now: Str) -> Int? {
  minutes_left(:yes, at(deadline), zone, at(now))
}

test "a deadline that the clocks skip comes when they go forward" {
  half_past_one = "2027-03-14 07:30"
  deadlines = ["01:29", "01:30", "01:59", "02:00", "02:59", "03:00"]
  expect deadlines.map(it => left(spring, "2027-03-14 {it}", half_past_one))
    == [none, 0, 29, 29, 29, 30]
}

test "a deadline that the clocks repeat comes the next time that they pass it" {
  for ten_past_one in ["2027-11-07 06:10", "2027-11-07 07:10"] {
    expect left(fall, "2027-11-07 01:40", ten_past_one) == 30
  }

  expect left(fall, "2027-11-07 02:00", "2027-11-07 06:10") == 110
  expect left(fall, "2027-11-07 02:00", "2027-11-07 07:10") == 50
}
