// What a sign can say, and the signs that are found on campus.
import ./clock { Span, hour }
import ./lot { Lot }
import ./schedule { Days, Hours, Schedule, all_day }

pub table Permit | title: Str   | letter: Str {
  visitor        | "No permit"  | "–"
  commuter       | "Commuter"   | "C"
  resident       | "Resident"   | "R"
  staff          | "Staff"      | "S"
  accessible     | "Accessible" | "A"
  game_pass      | "Game pass"  | "G"
}

pub type Rate = Int where it > 0   // It's in cents an hour.
pub type Limit = Int where it > 0  // It's in minutes.

pub type Rule =
  | closed
  | no_parking
  | game_pass_only
  | no_permit_needed
  | permits_only(permits: List<Permit>)
  | time_limit(minutes: Limit, exempt: List<Permit>)
  | meter(rate: Rate, exempt: List<Permit>)

// When several signs forbid the same minute, the one with the highest rank decides.
pub table rank(rule: Rule) -> Int {
  :closed           => 6
  :no_parking       => 5
  :game_pass_only   => 4
  :no_permit_needed => 3
  :permits_only(_)  => 2
  :time_limit(_, _) => 1
  :meter(_, _)      => 0
}

pub data Sign { title: Text, rule: Rule, schedule: Schedule }

pub fn closure_sign(title: Str, span: Span) -> Sign {
  Sign { title, rule: :closed, schedule: :once(span) }
}

// The permanent signs, in the order that they hang on a pole.
pub table Plate | title: Str {
  commuters     | "Commuter permits"
  staff         | "Staff permits"
  residents     | "Resident permits"
  any_permit    | "Any permit"
  two_hours     | "Two-hour limit"
  half_hour     | "30-minute limit"
  meter         | "Meter"
  garage_rate   | "Garage rate"
  evenings      | "Evenings"
  weekends      | "Weekends"
  game_days     | "Game days"
  game_eves     | "Night before a game"
  overnight     | "No overnight"
  sweeping      | "Sweeping"
}

pub fn Plate.sign(self) -> Sign {
  Sign { title: @title, rule: rule_on(self), schedule: schedule_on(self) }
}

table rule_on(plate: Plate) -> Rule {
  :commuters                            => :permits_only([:commuter, :staff, :accessible])
  :staff                                => :permits_only([:staff, :accessible])
  :residents                            => :permits_only([:resident, :accessible])
  :any_permit                           => :permits_only([:commuter, :resident, :staff, :accessible])
  :two_hours                            => :time_limit(2 * hour, [:accessible])
  :half_hour                            => :time_limit(30, [])
  :meter                                => :meter(200, [:accessible])
  :garage_rate                          => :meter(150, [:staff])
  :evenings or :weekends                => :no_permit_needed
  :game_days                            => :game_pass_only
  :game_eves or :overnight or :sweeping => :no_parking
}

table schedule_on(plate: Plate) -> Schedule {
  :commuters or :residents or :garage_rate => :repeating(:every_day, all_day)
  :staff                                   => during(:work_days, 7, 18)
  :any_permit                              => during(:class_days, 7, 17)
  :two_hours                               => during(:work_days, 8, 18)
  :half_hour                               => during(:every_day, 7, 22)
  :meter                                   => during(:shop_days, 8, 20)
  :evenings                                => during(:every_day, 17, 7)
  :weekends                                => :repeating(:weekends, all_day)
  :game_days                               => during(:game_days, 6, 23)
  :game_eves                               => during(:game_eves, 22, 6)
  :overnight                               => during(:every_day, 3, 6)
  :sweeping                                => during(:tuesdays, 9, 11)
}

fn during(days: Days, from: Int, until: Int) -> Schedule { :repeating(days, Hours { from, until }) }

pub table usual_plates(lot: Lot) -> List<Plate> {
  :stadium     => [:commuters, :evenings, :game_days]
  :field_house => [:any_permit, :game_days, :game_eves]
  :maple       => [:residents, :weekends]
  :garage      => [:garage_rate]
  :library     => [:two_hours, :meter, :overnight]
  :science     => [:staff, :sweeping]
  :bookstore   => [:half_hour, :overnight]
  :riverside   => [:commuters, :evenings, :weekends]
}

test "every sign hangs in some lot" (plate: Plate) {
  expect Lot.all.any(lot => usual_plates(lot).has(plate))
  expect plate.sign().title == plate.title
}
