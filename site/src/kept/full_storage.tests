// A change that the browser can't save still counts in its own tab.
import test_tabs { wait }
import ../driver {
  cut_short, hang_notice, open_at, take_notice_down, ticket, toggle_sign, verdict_on,
}

with test_tabs

test "a stay is still tracked when the browser can't save it" {
  tab = open_at("2027-03-09 10:00")
  tab.set_storage_full(true)
  tab.click("Bookstore")
  tab.click("I've parked here")
  wait(5m)
  expect verdict_on(tab) == "Move by 10:30 AM today"
}

test "signs still count when the browser can't save them" {
  tab = open_at("2027-03-09 18:00")
  is_full_from_the_start = each(true, false)
  tab.set_storage_full(is_full_from_the_start)
  tab.click("I've parked here")
  tab.set_storage_full(true)
  hang_notice(tab, "19:00", "23:00")
  toggle_sign(tab, "Sweeping")
  expect verdict_on(tab) == "Move by 6:59 PM today" and ticket(tab) == cut_short
  tab.hide()
  tab.show()
  expect verdict_on(tab) == "Move by 6:59 PM today" and ticket(tab) == cut_short
}

test "a notice can be taken down and hung again when the browser can't save" {
  tab = open_at("2027-03-09 18:00")
  tab.click("I've parked here")
  hang_notice(tab, "19:00", "20:00")
  is_full_early = each(true, false)
  tab.set_storage_full(is_full_early)
  take_notice_down(tab)
  expect ticket(tab)[0] == "2 hr left"
  tab.set_storage_full(true)
  hang_notice(tab, "19:00", "20:00")
  expect ticket(tab)[0] == "59 min left"
}
