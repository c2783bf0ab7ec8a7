// The campus calendar as the registrar draws it up, a year at a time. It counts its way to each
// event, where calendar.stet asks what's on a given day, and it shares no code with that file.
import time { Date }
import ./lot { Lot }

const monday = 1
const wednesday = 3
const thursday = 4
const friday = 5
const saturday = 6
const sunday = 7

// The lot is shut from the minute `from`, and is open again at `until`.
pub data Shutdown { lot: Lot, reason: Text, from: Int, until: Int }

// The maps go from a day's number to the name of what's on.
pub data Almanac {
  holidays: Map<Int, Text> = Map(),
  breaks: Map<Int, Text> = Map(),
  games: Map<Int, Text> = Map(),
  shutdowns: List<Shutdown> = [],
}

pub fn almanac_for(first_year: Int, last_year: Int) -> Almanac {
  var almanac = Almanac {}
  for year in first_year..=last_year {
    almanac.add_holidays(year)
    almanac.add_break("Winter break", on(year, 1, 1), on(year, 1, 3))
    almanac.add_break("Spring break", on(year, 3, 15), on(year, 3, 21))
    almanac.add_break("Summer break", on(year, 6, 1), on(year, 8, 21))
    almanac.add_break("Winter break", on(year, 12, 19), on(year, 12, 31))
    almanac.add_games(year)
    almanac.add_shutdowns(year)
  }

  almanac
}

pub fn on(year: Int, month: Int, day: Int) -> Int {
  (Date.of(year, month, day) else panic("there's no such date")).day_number()
}

// The month's first, second or later Monday, or whichever weekday is asked for.
fn nth(count: Int, weekday: Int, year: Int, month: Int) -> Int {
  var day = on(year, month, 1)
  while Date.from_day_number(day).weekday() != weekday { day += 1 }
  day + 7 * (count - 1)
}

fn Almanac.add_holidays(edit self, year: Int) {
  @holidays[on(year, 1, 1)] = "New Year's Day"
  @holidays[nth(3, monday, year, 1)] = "Martin Luther King Day"
  @holidays[nth(1, monday, year, 3)] = "Founders' Day"
  @holidays[nth(1, monday, year, 6) - 7] = "Memorial Day"
  @holidays[on(year, 7, 4)] = "Independence Day"
  @holidays[nth(1, monday, year, 9)] = "Labor Day"
  @holidays[nth(4, thursday, year, 11)] = "Thanksgiving"
  @holidays[on(year, 12, 25)] = "Christmas Day"
}

fn Almanac.add_break(edit self, name: Str, first: Int, last: Int) {
  for day in first..=last { @breaks[day] = name }
}

const seasons: List<(Text, List<Int>)> = [
  ("Herons basketball", [12, 1, 2, 3]),
  ("Herons baseball", [4, 5]),
  ("Herons soccer", [6, 7, 8]),
  ("Herons football", [9, 10, 11]),
]

fn Almanac.add_games(edit self, year: Int) {
  for (sport, months) in seasons {
    for month in months {
      @games[nth(2, saturday, year, month)] = sport
      @games[nth(4, saturday, year, month)] = sport
      if sport == "Herons basketball" { @games[nth(1, wednesday, year, month)] = sport }
    }
  }
}

fn Almanac.add_shutdowns(edit self, year: Int) {
  graduation = nth(3, saturday, year, 5)
  @shut(:field_house, "Commencement", (graduation, 6), (graduation, 20))
  arrivals = nth(3, friday, year, 8)
  @shut(:maple, "Move-in weekend", (arrivals, 7), (arrivals + 2, 18))

  for month in 1..=12 {
    market = nth(1, sunday, year, month)
    @shut(:library, "Farmers' market", (market, 5), (market, 14))
    wall = nth(2, thursday, year, month)
    @shut(:riverside, "River wall work", (wall, 6), (wall, 18))
    crane = nth(3, wednesday, year, month)
    @shut(:science, "Crane lift", (crane, 13), (crane + 1, 17))
    washing = nth(4, friday, year, month)
    @shut(:garage, "Deck washing", (washing, 22), (washing + 1, 6))
  }
}

// Each end is a day and an hour.
fn Almanac.shut(edit self, lot: Lot, reason: Str, closes: (Int, Int), opens: (Int, Int)) {
  (from, until) = (closes.0 * 1440 + closes.1 * 60, opens.0 * 1440 + opens.1 * 60)
  @shutdowns.push(Shutdown { lot, reason, from, until })
}
