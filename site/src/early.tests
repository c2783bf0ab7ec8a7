// Before a move, "I've moved it" is held back until the next lot allows the car from then on.
import test_tabs { BrowserTab, css, wait }
import ./driver { ticket, verdict_on }
import ./meter { park_in_garage }
import ./moved { buttons, to_riverside }
import ./next_move { close_lot, park_before_the_game }

with test_tabs

fn waits(tab: BrowserTab) -> List<Text> { tab.texts(css("#ticket .wait")) }

fn expect_wait(tab: BrowserTab, minutes: Int, until: Str) {
  for _ in 0..minutes {
    expect buttons(tab).is_empty()
    expect waits(tab) == ["Wait: the Riverside lot doesn't take your car until {until} today."]
    wait(1m)
  }

  expect buttons(tab) == [to_riverside] and waits(tab).is_empty()
}

test "there's no button until the next lot lets her in" {
  tab = park_in_garage("2027-03-26 16:45", "2027-03-27 08:00")
  expect_wait(tab, 15, "5:00 PM")
  tab.click(to_riverside)
  expect ticket(tab)[0] == "15 hr left" and verdict_on(tab) == "Yes, you can park"
}

test "there's none while a notice will close that lot before the move" {
  tab = park_before_the_game()
  close_lot(tab, "Riverside", "2027-03-12 21:50", "2027-03-12 21:55")
  wait(3h + 44m + 1s)
  expect buttons(tab).is_empty() and waits(tab).is_empty()
  wait(1m)
  expect_wait(tab, 10, "9:55 PM")
  tab.click(to_riverside)
  expect ticket(tab)[0] == "10 hr 5 min left"
}
