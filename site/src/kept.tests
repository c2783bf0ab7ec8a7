// The browser keeps one set of signs and notices, for every tab, whether or not a car is parked.
import test_tabs { css, open_tab, wait }
import ./driver {
  enter, hang_notice, notices, open_apart, open_at, pass_on, pole, ticket, verdict_on,
}
import ./next_move { close_lot }

with test_tabs

test "a notice outlasts every reload until it has ended" {
  tab = open_at("2027-03-09 18:00")
  has_parked = each(true, false)
  if has_parked { tab.click("I've parked here") }
  close_lot(tab, "Stadium", "2027-03-09 19:00", "2027-03-12 17:00")
  if has_parked { tab.click("I've left") }
  tab.reload()
  expect verdict_on(tab) == "Move by 6:59 PM today"
  tab.close()

  thursday = open_at("2027-03-11 18:00")
  expect verdict_on(thursday) == "No, not here"
  wait(24h)
  thursday.reload()
  expect verdict_on(thursday) == "Yes, you can park" and notices(thursday).is_empty()
  expect pole(thursday) == ["Commuter permits", "Evenings", "Game days"]
}

test "a notice from a tab that's closed or asleep counts at once, and stays while she's parked" {
  tab = open_at("2027-03-09 18:00")
  other = open_apart(tab)
  hang_notice(other, "19:00", "20:00")
  pass_on(other, tab)
  if each(true, false) { other.close() }
  for label in ["4 hr", "I've parked here"] { tab.click(label) }
  expect ticket(tab)[0] == "59 min left"

  wait(2h + 30m)
  tab.reload()
  expect ticket(tab)[0] == "Time's up" and notices(tab) == ["7:00 PM today to 8:00 PM today"]
}
