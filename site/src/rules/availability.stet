// When the driver can get to her car.
import ./clock { day_length, hour }

pub type HourOfDay = Int where 0 <= it < 24

// Each day from `from` o'clock to `until` o'clock, including both. If she `is_away` she can't come
// at all, and the hours are only kept for when she can again.
pub data Availability { from: HourOfDay = 7, until: HourOfDay = 22, is_away: Bool = false }

pub fn Availability.has(self, minute: Int) -> Bool {
  spec of_day = minute.floor_mod(24 * 60)
  claim if @is_away { not result }
  claim if not @is_away and @from == @until { result }
  claim if not @is_away and @from < @until { result == (@from * 60 <= of_day <= @until * 60) }
  claim if not @is_away and @from > @until { result != (@until * 60 < of_day < @from * 60) }

  if @is_away { return false }
  length = (@until - @from).floor_mod(24) * hour
  length == 0 or (minute - @from * hour).floor_mod(day_length) <= length
}
