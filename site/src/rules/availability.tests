import ./clock { at }

fn times_in(hours: Availability) -> List<Text> {
  times: List<Text> = ["00:00", "00:01", "01:00", "01:01", "06:59", "07:00", "22:00", "22:01"]
  times.filter(time => hours.has(at("2027-03-09 {time}")))
}

test "her hours include both ends, and nothing past them" {
  expect times_in(Availability {}) == ["07:00", "22:00"]
}

test "her hours may run to midnight, or past it" {
  expect times_in(Availability { from: 22, until: 0 }) == ["00:00", "22:00", "22:01"]
  expect times_in(Availability { from: 9, until: 1 })
    == ["00:00", "00:01", "01:00", "22:00", "22:01"]
}

test "the same hour twice is any time, unless she's away" (from: HourOfDay, minute: i32) {
  expect Availability { from, until: from }.has(minute)
  expect not Availability { from, until: from, is_away: true }.has(minute)
}
