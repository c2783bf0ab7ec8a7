// Before a move, "I've moved it" is held back until the next lot allows the car from then on.
import test_tabs { BrowserTab, open_tab, wait }
import ./driver {
  away, buttons, hang_notice, is_example, next_move, no_plan, open_example, open_in_chicago,
  park_before_the_game, park_in, set_hours, ticket, to_riverside, toggle_sign, verdict_on, waits,
}

with test_tabs

fn expect_wait(tab: BrowserTab, minutes: Int, until: Str) {
  for _ in 0..minutes {
    expect buttons(tab).is_empty()
    expect waits(tab) == ["Wait: the Riverside lot doesn't take your car until {until} today."]
    wait(1m)
  }

  expect buttons(tab) == [to_riverside] and waits(tab).is_empty()
}

test "there's no button until the next lot lets her in" {
  tab = park_in("Garage", "2027-03-26 16:45", "2027-03-27 08:00")
  expect_wait(tab, 15, "5:00 PM")
  tab.click(to_riverside)
  expect ticket(tab)[0] == "15 hr left" and verdict_on(tab) == "Yes, you can park"
}

test "there's none while a notice will close that lot before the move" {
  tab = park_before_the_game()
  hang_notice(tab, "2027-03-12 21:50", "2027-03-12 21:55", lot: "Riverside")
  wait(3h + 44m)
  expect buttons(tab).is_empty() and waits(tab).is_empty()
  wait(1m)
  expect_wait(tab, 10, "9:55 PM")
  tab.click(to_riverside)
  expect ticket(tab)[0] == "10 hr 5 min left"
}

test "the wait runs to the end of the last notice, and not to a break between two" {
  tab = park_before_the_game()
  hang_notice(tab, "2027-03-12 21:00", "2027-03-12 21:48", lot: "Riverside")
  hang_notice(tab, "2027-03-12 21:56", "2027-03-12 21:57", lot: "Riverside")
  wait(3h + 45m)
  expect_wait(tab, 12, "9:57 PM")
}

test "the wait never ends at a time that the clocks skip" {
  tab = open_in_chicago()
  for label in ["Science", "4 hr", "I've parked here"] { tab.click(label) }
  set_hours(tab, "7 AM", "7 AM")
  hang_notice(tab, "2027-03-14 03:10", "2027-03-14 04:00", lot: "Science")
  hang_notice(tab, "2027-03-14 03:10", "2027-03-14 04:00", lot: "Garage")
  hang_notice(tab, "2027-03-14 01:00", "2027-03-14 02:00", lot: "Riverside")
  wait(3h + 15m)
  expect_wait(tab, 15, "3:00 AM")
}

const wait_for_five = "Wait: the Riverside lot doesn't take your car until 5:00 PM today."

test "the wait keeps to her own stay, whatever else she looks at" {
  tab = park_in("Garage", "2027-03-26 16:45", "2027-03-27 08:00")
  wait(5m)
  tab.click("Commuter")
  expect waits(tab) == [wait_for_five]
  open_example(tab)
  expect waits(tab) == [wait_for_five]
  tab.click(away)
  expect waits(tab) == [wait_for_five] and waits(open_tab("/")) == [wait_for_five]

  wait(10m)
  expect is_example(tab)
  tab.click(to_riverside)
  expect not is_example(tab) and ticket(tab)[0] == "15 hr left"
  expect tab.is_visible("Riverside lot · No permit · 15 hr from 5:00 PM today")
}

test "the wait follows her signs and her hours at once" {
  tab = park_in("Garage", "2027-03-26 16:45", "2027-03-27 08:00")
  wait(5m)
  tab.click("Riverside")
  toggle_sign(tab, "Commuter permits")
  expect buttons(tab) == [to_riverside] and waits(tab).is_empty()
  tab.click("Put back")
  expect buttons(tab).is_empty() and waits(tab) == [wait_for_five]
  tab.click(away)
  expect buttons(tab).is_empty() and waits(tab).is_empty() and next_move(tab) == no_plan
}
