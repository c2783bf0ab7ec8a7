// The night on which the clocks go forward.
import test_tabs { BrowserTab, css, wait }
import ./driver { enter, open_at, open_in_chicago, ticket, verdict_on }
import ./rules/clock { at, written }
import ./rules/lot { Lot }
import ./rules/model { patrol_at }
import ./rules/sign { usual_plates }
import ./words/times { clock_text, length_text, money_text }

with test_tabs

test "back in four hours is four real hours, which end after the lot does" {
  tab = open_in_chicago()
  tab.click("Library")
  tab.click("4 hr")
  expect verdict_on(tab).starts_with("Move by") and tab.value("Return time") == "03:30"
  expect tab.is_visible("Library lot · No permit · 4 hr from 10:30 PM today")
}

test "the meter is paid until she's really back, and not for the hour that's skipped" {
  tab = open_in_chicago()
  tab.click("Garage")
  tab.click("4 hr")
  expect verdict_on(tab) == "Pay until 3:30 AM tomorrow"
  expect tab.is_visible("That's $6.00 for 4 hr on the meter.")
}

test "a time that the clocks skip gets no answer" {
  tab = open_in_chicago()
  tab.click("Library")
  enter(tab, each("Arrival", "Return"), "2027-03-14 {each("02:00", "02:59")}")
  expect verdict_on(tab) == "Check your times"
  expect tab.is_visible("The clocks go forward that night, and skip that time.")
}

test "the time to be gone by is one that the clock will show" {
  tab = open_in_chicago()
  tab.click("Library")
  expect tab.is_visible("Running late? You could stay until 1:59 AM tomorrow.")
  tab.click("14 hr")
  expect verdict_on(tab) == "Move by 1:59 AM tomorrow"
  expect tab.is_visible("At 3:00 AM tomorrow, nobody may park here (No overnight).")
  expect tab.is_visible("At 1:59 AM tomorrow, move to")
}

test "a lot that's closed until a time that's skipped lets her in when the clocks have jumped" {
  tab = open_in_chicago()
  tab.click("Closure")
  enter(tab, "Closing", "2027-03-13 22:00")
  enter(tab, "Opening", "2027-03-14 02:00")
  tab.click("Hang it on the pole")
  expect tab.is_visible("The signs next let you in at 3:00 AM tomorrow.")
}

test "the change is found on the last night of the longest stay" {
  tab = open_at("2027-03-07 09:00", zone: "America/Chicago")  // It's 3 AM there.
  tab.click("Garage")
  enter(tab, "Return", "2027-03-14 03:00")
  expect tab.is_visible("That's $250.50 for 6 days 23 hr on the meter.")
}

test "the chart draws the skipped hour like the minute before it" {
  tab = open_in_chicago()
  tab.click("Garage")
  tab.click("4 hr")
  expect tab.name_of(css(".track.bold .bar")) == "Pay: 10:30 PM today to 3:30 AM tomorrow"
}

test "a stay that's moved to another day keeps its real length" {
  tab = open_in_chicago()
  tab.click("4 hr")
  tab.click("Campus calendar")
  tab.click("Try Herons basketball, Sat, Mar 27")
  expect (tab.value("Return date"), tab.value("Return time")) == ("2027-03-28", "02:30")
}

test "a parked stay is the same one after the change and a reload" {
  tab = open_in_chicago()
  tab.click("Garage")
  tab.click("4 hr")
  tab.click("I've parked here")
  wait(3h + 45m)
  tab.reload()
  expect ticket(tab)[0] == "15 min left" and verdict_on(tab) == "Pay until 3:30 AM today"
  expect not tab.is_visible("Show this stay")
}

// At `change`, which is in UTC, the clocks go from `before` minutes ahead of it to `after`. They
// skip the hour before "No overnight" begins, the first hour of it, and half an hour.
table Town  | zone: Str             | change: Str        | before: Int | after: Int {
  chicago   | "America/Chicago"     | "2027-03-14 08:00" | -360        | -300
  athens    | "Europe/Athens"       | "2027-03-28 01:00" | 120         | 180
  lord_howe | "Australia/Lord_Howe" | "2027-10-02 15:30" | 630         | 660
}

// What the clock shows at each real minute of a stay that begins `early` minutes before it changes.
fn Town.rounds(self, early: Int, length: Int) -> List<Int> {
  List.filled_by(
    length + 1,
    i => at(@change) - early + i + if i < early { @before } else { @after },
  )
}

fn check(tab: BrowserTab, lot: Lot, rounds: [Int]) {
  back = rounds[rounds.size - 1]
  expect "{tab.value("Return date")} {tab.value("Return time")}" == written(back)
  expect tab.has_text(css(".asked"), "· {length_text(rounds.size - 1)} from")

  (last, cents) = patrol_at(usual_plates(lot), :visitor, rounds)
  if last is none {
    expect verdict_on(tab) == "No, not here"
  } else if last is some(move_by) and move_by < back {
    expect verdict_on(tab).starts_with("Move by {clock_text(move_by)}")
    expect tab.has_text(
      css("#answer"),
      "At {clock_text(rounds[rounds.count(it => it <= move_by)])}",
    )
  } else if cents == 0 {
    expect verdict_on(tab) == "Yes, you can park"
  } else {
    expect verdict_on(tab).starts_with("Pay until {clock_text(back)}")
    expect tab.has_text(css("#answer"), "{money_text(cents)} for {length_text(rounds.size - 1)} on")
  }
}

// The stays end well before the change, a minute before it, on it and after it, or begin on it.
test "the answer is that of a warden who walks past once in every real minute" {
  set_time_limit(120s)
  (town, early) = (each(Town.all), each(0, 1, 30, 121, 240))
  tab = open_at(written(at(town.change) - early), zone: town.zone)
  for lot in [Lot.library, Lot.garage] {
    tab.click(lot.title)
    for length in [30, 120, 240, 14 * 60, 24 * 60] {
      tab.click(length_text(length))
      check(tab, lot, town.rounds(early, length))
    }
  }
}
