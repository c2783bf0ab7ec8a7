// Hanging, listing, correcting and taking down paper notices.
import test_tabs { BrowserTab, css }
import ./driver {
  correct_notice, enter, expect_open_between, hang_notice, highlighted, notices, open_at, pole,
  seven_to_eight, take_notice_down, ten_to_eleven, ticket, verdict_on,
}

with test_tabs

test "a paper notice outranks a permit until it's taken down" {
  tab = open_at("2027-03-09 08:20")
  tab.click("Staff")
  tab.click("Closure")
  enter(tab, "Closing", "2027-03-09 09:30")
  tab.click("Hang it on the pole")
  expect verdict_on(tab) == "Move by 9:29 AM today"
  expect highlighted(tab) == ["Paper notice"]
  expect tab.texts(css(".decides .when")) == ["Tue, Mar 9", "9:30 AM – 1:00 PM"]

  tab.click("Closure")
  tab.click("Correct 9:30 AM today to 1:00 PM today")
  expect tab.value("Closing time") == "09:30" and tab.value("Opening time") == "13:00"
  tab.click("Take down 9:30 AM today to 1:00 PM today")
  expect verdict_on(tab) == "Yes, you can park"
}

test "a notice that's backward, half filled or canceled isn't hung" {
  tab = open_at("2027-03-09 08:20")
  tab.click("Closure")
  tab.type("Opening time", "09:00")
  expect tab.is_disabled("Hang it on the pole")
  tab.type("Opening time", "")
  expect tab.is_visible("Fill in both times, with the closing first.")
  tab.type("Opening time", "09:01")
  expect tab.is_enabled("Hang it on the pole")
  tab.click("Cancel")
  expect pole(tab).size == 3
}

test "a second notice leaves the first in force, and the lot open between them" {
  tab = open_at("2027-03-09 18:00")
  hang_notice(tab, "19:00", "20:00")
  hang_notice(tab, "22:00", "23:00")
  expect verdict_on(tab) == "Move by 6:59 PM today"
  expect tab.texts(css(".decides .when")) == ["Tue, Mar 9", "7:00 PM – 8:00 PM"]
  expect_open_between(tab)

  take_notice_down(tab)
  tab.click("Now")
  tab.click("2 hr")
  expect verdict_on(tab) == "Yes, you can park"
  expect tab.is_visible("Running late? You could stay until 9:59 PM today.")
}

test "notices are listed earliest first, may overlap, and are one if their times are the same" {
  tab = open_at("2027-03-09 18:00")
  expect notices(tab).is_empty()
  for (from, until) in [
    ("22:00", "23:00"), ("19:00", "22:30"), ("19:00", "20:00"), ("22:00", "23:00"),
  ] {
    hang_notice(tab, from, until)
  }

  expect notices(tab) == [seven_to_eight, "7:00 PM today to 10:30 PM today", ten_to_eleven]
  expect tab.count(css(".decides")) == 1
  take_notice_down(tab, place: 2)
  expect notices(tab) == [seven_to_eight, ten_to_eleven]
}

test "a correction changes one notice alone" {
  tab = open_at("2027-03-09 18:00")
  hang_notice(tab, "19:00", "20:00")
  hang_notice(tab, "22:00", "23:00")
  correct_notice(tab, 1, "19:00", "20:00")
  expect notices(tab) == [seven_to_eight, ten_to_eleven]
  correct_notice(tab, 2, "18:30", "18:45")
  expect notices(tab) == ["6:30 PM today to 6:45 PM today", seven_to_eight]
  expect verdict_on(tab) == "Move by 6:29 PM today"
  correct_notice(tab, 1, "19:00", "20:00")
  expect notices(tab) == [seven_to_eight]
}

test "taking down a notice leaves one with the same times in another lot" {
  tab = open_at("2027-03-09 18:00")
  tab.click("I've parked here")
  hang_notice(tab, "19:00", "20:00")
  tab.click("Garage")
  hang_notice(tab, "19:00", "20:00")
  take_notice_down(tab)
  expect notices(tab).is_empty() and ticket(tab)[0] == "59 min left"
}

fn first_draft(tab: BrowserTab) -> List<Text> {
  tab.click("Closure")
  fields = ["Closing date", "Closing time", "Opening date", "Opening time"].map(it => tab.value(it))
  tab.click("Cancel")
  fields
}

test "a new notice starts at the hour after her arrival, or else after now" {
  tab = open_at("2027-03-09 10:20")
  enter(tab, "Arrival", "2027-04-12 14:40")
  expect first_draft(tab) == ["2027-04-12", "15:00", "2027-04-12", "19:00"]
  tab.type("Arrival date", "")
  expect first_draft(tab) == ["2027-03-09", "11:00", "2027-03-09", "15:00"]
}
