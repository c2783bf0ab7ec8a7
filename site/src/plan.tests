import test_tabs { css, wait }
import ./driver {
  ask_before_the_game, ask_in, away, enter, one_move, open_at, open_example, open_in_chicago,
  plan_on, press_part, set_hours, verdict_on,
}

with test_tabs

test "she's told to start in another lot, until she has parked" {
  tab = ask_before_the_game()
  expect tab.texts(css(".outcome h2"))[..2] == ["Move by 5:59 AM tomorrow", "Your plan"]
  expect plan_on(tab) == [
    "Start in the Riverside lot, not the Stadium lot.",
    "Riverside lot from 6:00 PM today until 8:00 AM tomorrow: Free",
    "Free",
  ]
  expect tab.is_visible("Total, with no move")

  tab.click("I've parked here")
  expect plan_on(tab) == one_move("Riverside", "10:00 PM today")
  expect tab.texts(css(".part .where")) == ["Stadium lot", "Move to the Riverside lot"]
  expect tab.is_visible("Total, with 1 move")
}

test "she may start in another lot whatever her hours, until her arrival has passed" {
  tab = ask_before_the_game()
  enter(tab, "Arrival", "2027-03-12 18:01")
  tab.click(away)
  wait(1m)
  expect plan_on(tab)[0] == "Start in the Riverside lot, not the Stadium lot."
  wait(1m)
  expect plan_on(tab) == ["No plan fits your hours."]
  tab.click(away)
  expect plan_on(tab)[0] == "Stadium lot from 6:01 PM today until 10:00 PM today: Free"
}

test "a plan may come back to a lot, when no other allows the rest of the stay" {
  tab = ask_in("Garage", "2027-03-26 09:00", "2027-03-29 17:00")
  expect verdict_on(tab) == "Move by 9:59 PM today" and tab.count(css(".offer")) == 0
  expect plan_on(tab) == [
    "Garage lot from 9:00 AM today until 5:00 PM today: $12.00",
    "Riverside lot from 5:00 PM today until 10:00 PM on Sun, Mar 28: Free",
    "Garage lot from 10:00 PM on Sun, Mar 28 until 5:00 PM on Mon, Mar 29: $28.50",
    "$40.50",
  ]

  press_part(tab, 2)
  expect tab.is_visible("Riverside lot · No permit · 3 days from 5:00 PM today")
  expect tab.is_focused(css("#answer"))
}

test "a plan saves on the meter, as far as her hours let it" {
  tab = ask_in("Garage", "2027-04-01 09:00", "2027-04-05 17:00")
  expect tab.has_text(css("#answer"), "That's $156.00")
  expect plan_on(tab) == [
    "Garage lot from 9:00 AM today until 5:00 PM tomorrow: $48.00",
    "Field House lot from 5:00 PM tomorrow until 10:00 PM on Sun, Apr 4: Free",
    "Garage lot from 10:00 PM on Sun, Apr 4 until 5:00 PM on Mon, Apr 5: $28.50",
    "$76.50",
  ]

  set_hours(tab, "6 AM", "10 PM")
  expect plan_on(tab) == [
    "Garage lot from 9:00 AM today until 5:00 PM today: $12.00",
    "Field House lot from 5:00 PM today until 6:45 AM tomorrow: Free",
    "Garage lot from 6:45 AM tomorrow until 5:00 PM tomorrow: $15.38",
    "Field House lot from 5:00 PM tomorrow until 6:45 AM on Mon, Apr 5: Free",
    "Garage lot from 6:45 AM on Mon, Apr 5 until 5:00 PM on Mon, Apr 5: $15.38",
    "$42.76",
  ]

  tab.click(away)
  expect plan_on(tab).is_empty() and not tab.has_text(css("main"), "No plan fits")
}

test "a plan counts a time limit from the visit's first arrival" {
  tab = open_at("2027-03-09 09:00")
  tab.click("Library")
  tab.click("I've parked here")
  wait(90m)
  for label in ["Now", "2 hr", "Track this stay instead"] { tab.click(label) }
  expect plan_on(tab) == [
    "Library lot from 10:30 AM today until 11:00 AM today: $1.00",
    "Garage lot from 11:00 AM today until 12:30 PM today: $2.25",
    "$3.25",
  ]
}

test "she's sent to start elsewhere only if that saves more than an hour on the meter" {
  tab = ask_in("Library", "18:00", "19:00")
  expect tab.is_visible("That's $2.00 for 1 hr on the meter.") and plan_on(tab).is_empty()
  enter(tab, "Return", "2027-03-09 19:01")
  expect plan_on(tab) == [
    "Start in the Science lot, not the Library lot.",
    "Science lot from 6:00 PM today until 7:01 PM today: Free",
    "Free",
  ]

  press_part(tab, 1)
  expect tab.is_checked("Science") and tab.is_visible("I've parked here")
  expect plan_on(tab).is_empty()
}

test "an example is planned with its own hours" {
  tab = open_at("2027-03-09 10:00")
  tab.click(away)
  open_example(tab)
  tab.click("Garage")
  tab.click("No permit")
  enter(tab, "Arrival", "2027-04-01 09:00")
  enter(tab, "Return", "2027-04-05 17:00")
  expect plan_on(tab).last() == "$76.50"
  set_hours(tab, "6 AM", "10 PM")
  expect plan_on(tab).last() == "$42.76"
}

test "no move is in the hour that the clocks skip" {
  tab = open_in_chicago()
  for label in ["Library", "4 hr", "I've parked here"] { tab.click(label) }
  set_hours(tab, "7 AM", "7 AM")
  expect plan_on(tab)[0] == "Library lot from 10:30 PM today until 1:45 AM tomorrow: Free"
  set_hours(tab, "2 AM", "4 AM")
  expect plan_on(tab) == ["No plan fits your hours."]
}

test "times that make no stay get no plan" {
  tab = ask_before_the_game()
  enter(tab, "Return", "2027-03-12 17:00")
  expect verdict_on(tab) == "Check your times" and plan_on(tab).is_empty()
}
