import ./clock { at, hour }

// In 2027, Chicago's clocks skip from 2:00 to 3:00 on March 14, and go from 2:00 back to 1:00 on
// November 7.
pub const spring = Zone { before: -6 * hour, change: at("2027-03-14 08:00"), after: -5 * hour }
pub const fall = Zone { before: -5 * hour, change: at("2027-11-07 07:00"), after: -6 * hour }

test "a change of the clocks is found to the minute, anywhere in the longest stay" {
  real = each(spring, fall)
  for start in real.change - longest_stay - hour..real.change + hour {
    found = zone_from(start, instant => real.face(instant) - instant)
    for instant in [start, real.change - 1, real.change, start + longest_stay + hour] {
      if instant >= start { expect found.face(instant) == real.face(instant) }
    }
  }
}
