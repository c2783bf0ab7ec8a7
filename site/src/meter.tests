// What the ticket says about the meter, when the plan leaves the lot before the stay ends.
import test_tabs { css, wait }
import ./driver { away, next_move, open_at, park_in, set_hours, ticket, verdict_on }

with test_tabs

test "the meter is paid until the next move, which slips as the clock runs" {
  tab = park_in("Garage", "2027-03-26 09:00", "2027-03-29 17:00")
  move_by = "Your car is in the Garage lot. Move it by 9:59 PM today."
  expect ticket(tab)[1] == "{move_by} Keep the meter paid until 5:00 PM today."
  wait(8h)
  expect next_move(tab) == "Next move: to the Riverside lot at 5:00 PM today."
  expect ticket(tab)[1] == move_by
  wait(5m)
  expect next_move(tab) == "Next move: to the Riverside lot at 5:15 PM today."
  expect ticket(tab)[1] == "{move_by} Keep the meter paid until 5:15 PM today."

  tab.click(away)
  expect next_move(tab) == "No plan fits your hours."
  expect ticket(tab)[1] == "{move_by} Keep the meter paid until 9:59 PM today."
}

test "the answer still prices the whole stay, and so does a ticket with no move" {
  tab = park_in("Garage", "2027-04-01 09:00", "2027-04-05 17:00")
  due = "Your car is in the Garage lot. You're due back at 5:00 PM on Mon, Apr 5."
  expect ticket(tab)[1] == "{due} Keep the meter paid until 5:00 PM tomorrow."
  expect verdict_on(tab) == "Pay until 5:00 PM on Mon, Apr 5"
  expect tab.has_text(css("#answer"), "That's $156.00")
  tab.click(away)
  expect ticket(tab)[1] == "{due} Keep the meter paid until 5:00 PM on Mon, Apr 5."
}

test "a meter that stops before the move is paid only until it stops" {
  tab = park_in("Library", "2027-03-09 19:00", "2027-03-10 06:30")
  move_by = "Your car is in the Library lot. Move it by 2:59 AM tomorrow."
  expect next_move(tab) == "Next move: to the Science lot at 7:15 PM today."
  expect ticket(tab)[1] == "{move_by} Keep the meter paid until 7:15 PM today."

  set_hours(tab, "9 PM", "10 PM")
  wait(59m)
  expect next_move(tab) == "Next move: to the Science lot at 10:00 PM today."
  expect ticket(tab)[1] == "{move_by} Keep the meter paid until 8:00 PM today."
  wait(1m)
  expect ticket(tab)[1] == move_by
}

// It's spring break, so the Field House is free all day.
test "a meter that starts only after the move isn't mentioned" {
  tab = open_at("2027-03-16 07:00")
  tab.click("Library")
  tab.click("4 hr")
  tab.click("I've parked here")
  move_by = "Your car is in the Library lot. Move it by 10:00 AM today."
  expect next_move(tab) == "Next move: to the Field House lot at 8:00 AM today."
  expect ticket(tab)[1] == move_by
  tab.click(away)
  expect ticket(tab)[1] == "{move_by} Keep the meter paid until 10:00 AM today."
}
