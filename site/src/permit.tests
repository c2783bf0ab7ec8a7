// The browser keeps the permit that was last selected outside an example, in any tab. The Stadium
// has a game on Saturday, March 13.
import test_tabs { BrowserTab, open_tab, wait }
import ./driver { open_at, verdict_on }
import ./moved { to_riverside }
import ./next_move { park_before_the_game }

with test_tabs

fn expect_refused(tab: BrowserTab) {
  expect tab.is_checked("No permit") and verdict_on(tab) == "No, not here"
}

test "a permit that she only tried doesn't come back after a move" {
  set_time_limit(120s)
  tab = park_before_the_game()
  wait(3h + 50m)
  for label in ["Game pass", to_riverside] { tab.click(label) }
  wait(10h + 10m)
  for label in ["I've left", "Stadium"] { tab.click(label) }
  if each(true, false) { tab.click("No permit") }
  expect_refused(tab)
  tab.reload()
  expect_refused(tab)
}

test "showing her parked stay selects its permit, by a press or by loading the page" {
  set_time_limit(120s)
  tab = park_before_the_game()
  tab.click("Game pass")
  if each(true, false) { tab.click("Show this stay") } else { tab.reload() }
  wait(14h + 30m)
  tab.reload()
  expect_refused(tab)
}

test "pressing a permit selects it, even if that tab shows it already" {
  (first, second) = (open_at("2027-03-13 08:00"), open_tab("/"))
  second.click("Game pass")
  if each(true, false) { first.click("No permit") } else { first.press_in("No permit", "space") }
  for tab in [first, second] {
    tab.reload()
    expect_refused(tab)
  }
}
