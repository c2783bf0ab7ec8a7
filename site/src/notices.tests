// Several notices on one pole. It's 6 PM on Tuesday, March 9, in the Stadium lot.
import test_tabs { BrowserTab, css, open_tab }
import ./driver { enter, hang_notice, open_at, ticket, verdict_on }

with test_tabs

fn expect_open_between(tab: BrowserTab) {
  enter(tab, "Arrival", "2027-03-09 20:00")
  tab.click("30 min")
  expect verdict_on(tab) == "Yes, you can park"
  expect tab.is_visible("Running late? You could stay until 9:59 PM today.")
}

test "a second notice leaves the first in force, and the lot open between them" {
  tab = open_at("2027-03-09 18:00")
  hang_notice(tab, "19:00", "20:00")
  hang_notice(tab, "22:00", "23:00")
  expect verdict_on(tab) == "Move by 6:59 PM today"
  expect tab.texts(css(".decides .when")) == ["Tue, Mar 9", "7:00 PM – 8:00 PM"]
  expect_open_between(tab)
}

test "two tabs' notices are both kept, and aren't joined" {
  tabs = [open_at("2027-03-09 18:00"), open_tab("/")]
  hang_notice(tabs[0], "19:00", "20:00")
  hang_notice(tabs[1], "22:00", "23:00")
  tabs[each(0, 1)].click("I've parked here")
  for tab in tabs {
    expect ticket(tab)[1] == "Your car is in the Stadium lot. Move it by 6:59 PM today."
    expect_open_between(tab)
  }
}
