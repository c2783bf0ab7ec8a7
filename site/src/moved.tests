// "I've moved it to …" and "Wait", on the parked car's ticket.
import test_tabs { BrowserTab, css, open_tab, wait }
import ./driver {
  away, buttons, enter, hang_notice, is_example, miss_a_move, next_move, no_plan, notices, open_at,
  open_example, open_in_chicago, park_before_the_game, park_in, pole, set_hours, take_notice_down,
  ticket, to_riverside, toggle_sign, verdict_on, waits,
}
import ./rules/clock { at, written }
import ./rules/lot { Lot }
import ./rules/model { patrol }
import ./rules/sign { usual_plates }
import ./words/times { clock_text }

with test_tabs

const in_riverside = "Your car is in the Riverside lot. You're due back at 8:00 AM tomorrow."

test "the button comes 15 minutes before the move, and one press tracks the car in every tab" {
  (tab, second) = (park_before_the_game(), open_tab("/"))
  wait(3h + 44m)
  expect buttons(tab).is_empty()
  wait(1m)
  expect buttons(tab) == [to_riverside] and buttons(second) == [to_riverside]
  wait(15m)
  tab.click(to_riverside)
  expect verdict_on(tab) == "Yes, you can park" and tab.is_focused(css("#ticket"))
  expect ticket(tab) == ["10 hr left", in_riverside] and not tab.is_visible("Show this stay")

  tab.reload()
  for it in [tab, second] {
    expect ticket(it) == ["10 hr left", in_riverside]
    expect next_move(it) == "" and buttons(it).is_empty()
  }
}

test "the press keeps the tracked permit and return, whatever she was asking about" {
  tab = park_before_the_game()
  wait(3h + 50m)
  for label in ["Garage", "Game pass", "30 min", to_riverside] { tab.click(label) }
  expect ticket(tab) == ["10 hr 10 min left", in_riverside]
  expect tab.is_visible("Riverside lot · No permit · 10 hr 10 min from 9:50 PM today")
}

test "the press keeps a permit that she parked with" {
  tab = park_before_the_game()
  for label in ["Commuter", "Track this stay instead", "No permit"] { tab.click(label) }
  wait(4h)
  tab.click(to_riverside)
  expect tab.is_visible("Riverside lot · Commuter · 10 hr from 10:00 PM today")
}

test "the press keeps her signs and notices, and takes nothing from an example" {
  (tab, second) = (park_before_the_game(), open_tab("/"))
  toggle_sign(tab, "Sweeping")
  hang_notice(second, "2027-03-13 02:00", "2027-03-13 03:00", lot: "Riverside")
  wait(4h)
  open_example(tab)
  tab.click(away)
  hang_notice(tab, "2027-03-13 02:00", "2027-03-13 03:00", lot: "Science")
  expect buttons(tab) == ["I've moved it to Science"]
  tab.click("I've moved it to Science")
  expect tab.is_visible("Science lot · No permit · 10 hr from 10:00 PM today")
  expect ticket(tab)[0] == "10 hr left" and not tab.is_checked(away)

  second.reload()
  for it in [tab, second] {
    expect notices(it).is_empty()
    it.click("Riverside")
    expect notices(it).size == 1 and verdict_on(it) == "Move by 1:59 AM tomorrow"
    it.click("Stadium")
    expect pole(it).has("Sweeping")
  }
}

test "the countdown and the plan go on from the new lot" {
  set_time_limit(120s)
  tab = park_in("Garage", "2027-03-26 09:00", "2027-03-29 17:00")
  wait(8h + 5m)
  expect buttons(tab) == [to_riverside]
  tab.click(to_riverside)
  expect ticket(tab) == [
    "2 days 13 hr 54 min left",
    "Your car is in the Riverside lot. Move it by 6:59 AM on Mon, Mar 29.",
  ]
  expect next_move(tab) == "Next move: to the Garage lot at 10:00 PM on Sun, Mar 28."
  expect buttons(tab).is_empty()
}

test "she can still press it when she's late and no plan fits" {
  tab = park_before_the_game()
  wait(4h + 5m)
  tab.reload()
  expect next_move(tab) == no_plan and buttons(tab) == [to_riverside]
  tab.click(to_riverside)
  expect ticket(tab) == ["9 hr 55 min left", in_riverside] and buttons(tab).is_empty()
}

test "it's kept through the 14th minute after the move" {
  tab = park_before_the_game()
  wait(4h + 14m)
  expect buttons(tab) == [to_riverside] and buttons(open_tab("/")) == [to_riverside]
  wait(1m)
  expect buttons(tab).is_empty()
}

test "what was due goes by the hours and notices that she has now" {
  tab = park_before_the_game()
  wait(each(4h, 4h + 5m))
  hang_notice(tab, "2027-03-13 02:00", "2027-03-13 03:00", lot: "Riverside")
  expect buttons(tab) == ["I've moved it to Science"]
  take_notice_down(tab)
  expect buttons(tab) == [to_riverside]
  tab.click(away)
  expect buttons(tab).is_empty()
  tab.click(away)
  set_hours(tab, "7 AM", "11 PM")
  expect buttons(tab).is_empty()
}

test "the new lot's time limit counts from the press" {
  tab = park_in("Bookstore", "10:00", "12:25")
  second = open_tab("/")
  wait(20m)
  tab.click("I've moved it to Library")
  wait(10m)
  for it in [tab, second] {
    expect ticket(it)[1].starts_with("Your car is in the Library lot. Move it by 12:20 PM today.")
    expect buttons(it).is_empty()
  }
}

test "a move that was due and the next one each get a button" {
  tab = miss_a_move()
  expect next_move(tab) == "Next move: to the Field House lot at 5:15 PM today."
  expect buttons(tab) == ["I've moved it to Stadium"]
  expect waits(tab) == ["Wait: the Field House lot doesn't take your car until 5:10 PM today."]
  wait(9m)
  expect buttons(tab) == ["I've moved it to Stadium", "I've moved it to Field House"]
  lot = each("Stadium", "Field House")
  tab.click("I've moved it to {lot}")
  expect ticket(tab)
    == ["5 hr 50 min left", "Your car is in the {lot} lot. You're due back at 11:00 PM today."]
  expect buttons(tab).is_empty()
}

// Before a move, the button is held back until the next lot allows the car from then on.
fn expect_wait(tab: BrowserTab, minutes: Int, until: Str) {
  for _ in 0..minutes {
    expect buttons(tab).is_empty()
    expect waits(tab) == ["Wait: the Riverside lot doesn't take your car until {until} today."]
    wait(1m)
  }

  expect buttons(tab) == [to_riverside] and waits(tab).is_empty()
}

test "there's no button until the next lot lets her in" {
  tab = park_in("Garage", "2027-03-26 16:45", "2027-03-27 08:00")
  expect_wait(tab, 15, "5:00 PM")
  tab.click(to_riverside)
  expect ticket(tab)[0] == "15 hr left" and verdict_on(tab) == "Yes, you can park"
}

test "there's no button while a notice will close the next lot before the move" {
  tab = park_before_the_game()
  hang_notice(tab, "2027-03-12 21:50", "2027-03-12 21:55", lot: "Riverside")
  wait(3h + 44m)
  expect buttons(tab).is_empty() and waits(tab).is_empty()
  wait(1m)
  expect_wait(tab, 10, "9:55 PM")
  tab.click(to_riverside)
  expect ticket(tab)[0] == "10 hr 5 min left"
}

test "the wait runs to the end of the last notice, and not to a break between two" {
  tab = park_before_the_game()
  hang_notice(tab, "2027-03-12 21:00", "2027-03-12 21:48", lot: "Riverside")
  hang_notice(tab, "2027-03-12 21:56", "2027-03-12 21:57", lot: "Riverside")
  wait(3h + 45m)
  expect_wait(tab, 12, "9:57 PM")
}

test "the wait never ends at a time that the clocks skip" {
  tab = open_in_chicago()
  for label in ["Science", "4 hr", "I've parked here"] { tab.click(label) }
  set_hours(tab, "7 AM", "7 AM")
  hang_notice(tab, "2027-03-14 03:10", "2027-03-14 04:00", lot: "Science")
  hang_notice(tab, "2027-03-14 03:10", "2027-03-14 04:00", lot: "Garage")
  hang_notice(tab, "2027-03-14 01:00", "2027-03-14 02:00", lot: "Riverside")
  wait(3h + 15m)
  expect_wait(tab, 15, "3:00 AM")
}

const wait_for_five = "Wait: the Riverside lot doesn't take your car until 5:00 PM today."

test "the wait keeps to her own stay, whatever else she looks at" {
  tab = park_in("Garage", "2027-03-26 16:45", "2027-03-27 08:00")
  wait(5m)
  tab.click("Commuter")
  expect waits(tab) == [wait_for_five]
  open_example(tab)
  expect waits(tab) == [wait_for_five]
  tab.click(away)
  expect waits(tab) == [wait_for_five] and waits(open_tab("/")) == [wait_for_five]

  wait(10m)
  expect is_example(tab)
  tab.click(to_riverside)
  expect not is_example(tab) and ticket(tab)[0] == "15 hr left"
  expect tab.is_visible("Riverside lot · No permit · 15 hr from 5:00 PM today")
}

test "the wait follows her signs and her hours at once" {
  tab = park_in("Garage", "2027-03-26 16:45", "2027-03-27 08:00")
  wait(5m)
  tab.click("Riverside")
  toggle_sign(tab, "Commuter permits")
  expect buttons(tab) == [to_riverside] and waits(tab).is_empty()
  tab.click("Put back")
  expect buttons(tab).is_empty() and waits(tab) == [wait_for_five]
  tab.click(away)
  expect buttons(tab).is_empty() and waits(tab).is_empty() and next_move(tab) == no_plan
}

// The first minute from which the warden would leave her car in the lot until the move.
fn first_safe_minute(lot: Lot, now: Int, move: Int) -> Int {
  var from = now
  while from < move and patrol(usual_plates(lot), :visitor, from, move).0 != move { from += 1 }
  from
}

// She changes nothing, so the moves that were due are those that she saw named at their minute.
test "at each minute, the buttons are for the moves that the ticket has named" {
  set_time_limit(120s)
  (here, arrive, minutes) = each(
    ("Garage", at("2027-03-09 16:31"), 4 * 60 + 20),
    ("Library", at("2027-03-09 18:40"), 12 * 60),
    ("Bookstore", at("2027-03-09 12:07"), 70),
  )
  tab = park_in(here, written(arrive), written(arrive + minutes))

  var due = List<(Int, Lot)>(), offered = 0
  for now in arrive..arrive + 90 {
    var wanted = due.filter(it => now - it.0 <= 14).map(it => it.1)
    var told = List<Text>()
    named = next_move(tab)
    for lot in Lot.all {
      for minute in now..=now + 15 {
        if named != "Next move: to the {lot.title} lot at {clock_text(minute)} today." { continue }

        if minute == now { due.push((now, lot)) }
        safe = first_safe_minute(lot, now, minute)
        if safe == now {
          wanted.push_unique(lot)
        } else {
          told.push(
            "Wait: the {lot.title} lot doesn't take your car until {clock_text(safe)} today."
          )
        }
      }
    }

    if now >= arrive + minutes { wanted.clear() }
    expect buttons(tab) == wanted.map(lot => "I've moved it to {lot.title}")
    expect waits(tab) == told
    offered += wanted.size
    wait(1m)
  }

  expect offered >= 30
}

test "there's no button from the minute of her return on" {
  tab = park_in("Bookstore", "10:00", "10:35")
  wait(34m)
  expect ticket(tab)[0] == "Time's up" and buttons(tab) == ["I've moved it to Library"]
  wait(1m)
  expect buttons(tab).is_empty()
}

test "the 15 minutes are real ones when the clocks go forward" {
  tab = open_in_chicago()
  for label in ["Science", "4 hr", "I've parked here"] { tab.click(label) }
  set_hours(tab, "7 AM", "7 AM")
  hang_notice(tab, "2027-03-14 03:10", "2027-03-14 04:00", lot: "Science")
  hang_notice(tab, "2027-03-14 03:10", "2027-03-14 04:00", lot: "Garage")
  expect next_move(tab) == "Next move: to the Riverside lot at 3:00 AM tomorrow."
  wait(3h + 14m)
  expect buttons(tab).is_empty()
  wait(1m)
  tab.click(to_riverside)
  expect ticket(tab)[0] == "45 min left" and not tab.is_visible("Show this stay")
}

test "a move that comes days after the clocks went forward is shown as the tracked stay" {
  tab = open_in_chicago()
  tab.click("Science")
  tab.click("Staff")
  enter(tab, "Return", "2027-03-16 12:00")
  tab.click("I've parked here")
  tab.close()
  wait(57h + 15m)
  later = open_at("2027-03-16 13:45", zone: "America/Chicago")
  later.click("I've moved it to Garage")
  expect ticket(later)[0] == "3 hr 15 min left" and not later.is_visible("Show this stay")
}
