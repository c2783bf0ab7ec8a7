// Stays that catch drivers out, each set on the next day that the calendar has one.
import ./calendar
import ./clock { Stay, day_length, hour, weekday_of }
import ./lot { Lot }
import ./question { Question }
import ./schedule { Days }
import ./sign { Permit }
import ./survey { Survey }

// The stay begins at the hour `starts`, and goes on for `hours`.
pub table Example | title: Str                        | lot: Lot | permit: Permit | starts: Int | hours: Int {
  game_eve        | "The night before a game"         | :stadium | :commuter      | 18          | 15
  sunday_night    | "A weekend that ends at midnight" | :maple   | :visitor       | 19          | 13
  closure         | "The right permit, the wrong day" | :science | :staff         | 9           | 8
  late_meter      | "A meter that stops at 8 PM"      | :library | :visitor       | 17          | 6
  early_bird      | "An early start on a time limit"  | :library | :commuter      | 7           | 5
  holiday         | "A staff lot on a holiday"        | :science | :visitor       | 12          | 5
}

pub fn Example.question(self, today: Int) -> Question {
  var day = today + 1
  while not @suits(day) { day += 1 }
  arrive = day * day_length + @starts * hour
  Question {
    lot: @lot,
    survey: Survey {},
    permit: @permit,
    stay: Stay { arrive, back: arrive + @hours * hour },
  }
}

fn Example.suits(self, day: Int) -> Bool {
  // A closure would spoil the other lessons, as when the crane is still up on Thanksgiving.
  is_open = calendar.closures(@lot, day * day_length, (day + 2) * day_length).is_empty()
  if not is_open and self != :closure { return false }

  match self {
    :game_eve => Days.game_eves.include(day)
    :sunday_night => weekday_of(day) == :sunday
    :closure => calendar.closure_starting(day)?.lot == @lot
    :late_meter | :early_bird => Days.work_days.include(day)
    :holiday => calendar.holiday_on(day) is not none and not Days.weekends.include(day)
  }
}
