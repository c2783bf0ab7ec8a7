// "I've moved it to …", on the parked car's ticket.
import test_tabs { BrowserTab, css, open_tab, wait }
import ./driver {
  away, enter, notices, open_example, open_in, pole, set_hours, ticket, toggle_sign, verdict_on,
}
import ./meter { park_in_garage }
import ./next_move { close_lot, next_move, park_before_the_game }

with test_tabs

pub const to_riverside = "I've moved it to Riverside"
const in_riverside = "Your car is in the Riverside lot. You're due back at 8:00 AM tomorrow."

pub fn buttons(tab: BrowserTab) -> List<Text> { tab.texts(css("#ticket .moved button")) }

test "the button comes 15 minutes before the move, and one press tracks the car in every tab" {
  (tab, second) = (park_before_the_game(), open_tab("/"))
  wait(3h + 44m)
  expect buttons(tab).is_empty()
  wait(1m)
  expect buttons(tab) == [to_riverside] and buttons(second) == [to_riverside]
  wait(15m)
  tab.click(to_riverside)
  expect verdict_on(tab) == "Yes, you can park" and tab.is_focused(css("#ticket"))
  expect ticket(tab) == ["10 hr left", in_riverside] and not tab.is_visible("Show this stay")

  tab.reload()
  for it in [tab, second] {
    expect ticket(it) == ["10 hr left", in_riverside]
    expect next_move(it) == "" and buttons(it).is_empty()
  }
}

test "the press keeps the tracked permit and return, whatever she was asking about" {
  tab = park_before_the_game()
  wait(3h + 50m)
  for label in ["Garage", "Game pass", "30 min", to_riverside] { tab.click(label) }
  expect ticket(tab) == ["10 hr 10 min left", in_riverside]
  expect tab.is_visible("Riverside lot · No permit · 10 hr 10 min from 9:50 PM today")
}

test "the press keeps a permit that she parked with" {
  tab = park_before_the_game()
  for label in ["Commuter", "Track this stay instead", "No permit"] { tab.click(label) }
  wait(4h)
  tab.click(to_riverside)
  expect tab.is_visible("Riverside lot · Commuter · 10 hr from 10:00 PM today")
}

test "the press keeps her signs and notices, and takes nothing from an example" {
  (tab, second) = (park_before_the_game(), open_tab("/"))
  toggle_sign(tab, "Sweeping")
  close_lot(second, "Riverside", "2027-03-13 02:00", "2027-03-13 03:00")
  wait(4h)
  open_example(tab)
  tab.click(away)
  close_lot(tab, "Science", "2027-03-13 02:00", "2027-03-13 03:00")
  expect buttons(tab) == ["I've moved it to Science"]
  tab.click("I've moved it to Science")
  expect tab.is_visible("Science lot · No permit · 10 hr from 10:00 PM today")
  expect ticket(tab)[0] == "10 hr left" and not tab.is_checked(away)

  second.reload()
  for it in [tab, second] {
    expect notices(it).is_empty()
    it.click("Riverside")
    expect notices(it).size == 1 and verdict_on(it) == "Move by 1:59 AM tomorrow"
    it.click("Stadium")
    expect pole(it).has("Sweeping")
  }
}

test "the countdown and the plan go on from the new lot" {
  tab = park_in_garage("2027-03-26 09:00", "2027-03-29 17:00")
  wait(8h + 5m)
  expect buttons(tab) == [to_riverside]
  tab.click(to_riverside)
  expect ticket(tab) == [
    "2 days 13 hr 54 min left",
    "Your car is in the Riverside lot. Move it by 6:59 AM on Mon, Mar 29.",
  ]
  expect next_move(tab) == "Next move: to the Garage lot at 10:00 PM on Sun, Mar 28."
  expect buttons(tab).is_empty()
}

// It's 10:30 PM on Saturday, March 13, in Chicago, and that night 3:00 follows 1:59.
test "the 15 minutes are real ones when the clocks go forward" {
  tab = open_in("America/Chicago", "2027-03-14 04:30")
  for label in ["Science", "4 hr", "I've parked here"] { tab.click(label) }
  set_hours(tab, "7 AM", "7 AM")
  close_lot(tab, "Science", "2027-03-14 03:10", "2027-03-14 04:00")
  close_lot(tab, "Garage", "2027-03-14 03:10", "2027-03-14 04:00")
  expect next_move(tab) == "Next move: to the Riverside lot at 3:00 AM tomorrow."
  wait(3h + 14m + 1s)
  expect buttons(tab).is_empty()
  wait(1m)
  tab.click(to_riverside)
  expect ticket(tab)[0] == "45 min left" and not tab.is_visible("Show this stay")
}

test "a move that comes days after the clocks went forward is shown as the tracked stay" {
  tab = open_in("America/Chicago", "2027-03-14 04:30")
  tab.click("Science")
  tab.click("Staff")
  enter(tab, "Return", "2027-03-16 12:00")
  tab.click("I've parked here")
  tab.close()
  wait(57h + 15m)
  later = open_in("America/Chicago", "2027-03-16 13:45")
  later.click("I've moved it to Garage")
  expect ticket(later)[0] == "3 hr 15 min left" and not later.is_visible("Show this stay")
}
