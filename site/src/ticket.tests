import test_tabs { css, wait }
import ./driver { enter, open_at, ticket, verdict_on }

with test_tabs

test "parking fixes the arrival, so a time limit counts down and runs out" {
  tab = open_at("2027-03-09 10:00")
  tab.click("Bookstore")
  tab.click("I've parked here")
  expect ticket(tab)
    == ["30 min left", "Your car is in the Bookstore lot. Move it by 10:30 AM today."]
  wait(30m)
  expect ticket(tab)[0] == "0 min left" and verdict_on(tab) == "Move by 10:30 AM today"
  wait(1m)
  expect ticket(tab) == [
    "Time's up",
    "Your car is in the Bookstore lot. Move it now. It had to go by 10:30 AM today.",
  ]

  tab.click("I've left")
  expect ticket(tab).is_empty() and verdict_on(tab) == "Move by 11:01 AM today"
}

test "a stay that's over gives way to the present, but the permit is remembered" {
  tab = open_at("2027-03-09 10:00")
  tab.click("Commuter")
  tab.click("30 min")
  tab.click("I've parked here")
  expect ticket(tab)[1] == "Your car is in the Stadium lot. You're due back at 10:30 AM today."
  wait(32m)
  tab.reload()
  expect tab.is_visible("Stadium lot · Commuter · 2 hr from 10:32 AM today")
  expect tab.has_text(css("#ticket"), "You were due back at 10:30 AM today")
}

test "looking at other stays leaves the ticket alone until one is chosen instead" {
  tab = open_at("2027-03-09 10:00")
  tab.click("Bookstore")
  tab.click("I've parked here")
  tab.click("Garage")
  expect ticket(tab)[0] == "30 min left"
  tab.click("Show this stay")
  expect tab.is_checked("Bookstore") and not tab.is_visible("Track this stay instead")
  tab.click("Garage")
  tab.click("Track this stay instead")
  expect ticket(tab)[0] == "2 hr left"
  expect tab.has_text(css("#ticket"), "Keep the meter paid until 12:00 PM today.")
}

test "the ticket asks for the meter to be fed only until it stops" {
  tab = open_at("2027-03-09 19:00")
  tab.click("Library")
  tab.click("I've parked here")
  due = "Your car is in the Library lot. You're due back at 9:00 PM today."
  wait(59m)
  expect ticket(tab) == ["1 hr 1 min left", "{due} Keep the meter paid until 8:00 PM today."]
  wait(1m)
  expect ticket(tab) == ["1 hr left", due]
}

test "a stay is under way through the minute of the return, and is red after it" {
  tab = open_at("2027-03-09 18:00")
  tab.click("I've parked here")
  wait(2h)
  tab.reload()
  expect tab.value("Arrival time") == "18:00"
  expect ticket(tab)[0] == "0 min left" and tab.count(css("#ticket.tone-yes")) == 1
  wait(1m)
  expect ticket(tab)[0] == "Time's up" and tab.count(css("#ticket.tone-no")) == 1
}

test "a stay that's over can't be started" {
  tab = open_at("2027-03-09 20:00")
  enter(tab, "Arrival", "2027-03-09 18:00")
  expect tab.is_visible("I've parked here")
  enter(tab, "Arrival", "2027-03-09 17:59")
  expect verdict_on(tab) == "Yes, you can park" and not tab.is_visible("I've parked here")
}

test "a stay that's refused, or hasn't begun, can't be started" {
  tab = open_at("2027-03-09 10:00")
  expect not tab.is_visible("I've parked here")
  tab.click("Staff")
  expect tab.is_visible("I've parked here")
  enter(tab, "Arrival", "2027-03-09 10:01")
  expect not tab.is_visible("I've parked here")
}

test "the countdown loses an hour on the night that the clocks go forward" {
  tab = open_at("2027-03-14 05:00", zone: "America/Chicago")  // It's 11 PM there.
  enter(tab, "Return", "2027-03-14 06:00")
  tab.click("I've parked here")
  expect ticket(tab)[0] == "6 hr left"
}

test "a move-by time that the clocks skip leaves only the minutes until they do" {
  // It's 1:30 AM there, and 3:00 follows 1:59.
  tab = open_at("2027-03-14 07:30", zone: "America/Chicago")
  tab.click("Library")
  tab.click("I've parked here")
  expect ticket(tab) == ["29 min left", "Your car is in the Library lot. Move it by 1:59 AM today."]
  wait(29m)
  expect ticket(tab)[0] == "0 min left"
  wait(1m)
  expect ticket(tab)[0] == "Time's up"
}

test "the countdown runs in the hour that the clocks repeat" {
  // Both are 1:10 AM there.
  tab = open_at(each("2027-11-07 06:10", "2027-11-07 07:10"), zone: "America/Chicago")
  tab.click("30 min")
  tab.click("I've parked here")
  expect ticket(tab)
    == ["30 min left", "Your car is in the Stadium lot. You're due back at 1:40 AM today."]
}
