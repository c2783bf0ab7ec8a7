import test_tabs { css }
import ./driver { enter, open_at, verdict_on }

with test_tabs

test "the calendar lists what's coming, after what's under way" {
  tab = open_at("2027-03-18 09:00")
  tab.click("Campus calendar")
  expect tab.texts(css("dialog .date"))[..5]
    == ["Wed, Mar 17", "Thu, Mar 18", "Fri, Mar 26", "Sat, Mar 27", "Sun, Apr 4"]
  expect tab.texts(css("dialog td b"))[..5]
    == ["Crane lift", "Spring break", "Deck washing", "Herons basketball", "Farmers' market"]
  expect tab.texts(css("dialog .effect"))[..5] == [
    "Science lot is closed from 1:00 PM to 5:00 PM on Thu, Mar 18.",
    "Class-day signs are off through Sun, Mar 21.",
    "Garage lot is closed from 10:00 PM to 6:00 AM on Sat, Mar 27.",
    "Game-day signs apply, and so do those for the night before.",
    "Library lot is closed from 5:00 AM to 2:00 PM.",
  ]
}

test "trying a day moves the whole stay to it" {
  tab = open_at("2027-03-09 04:00")
  enter(tab, "Return", "2027-03-09 06:30")
  tab.click("Campus calendar")
  tab.click("Try Herons basketball, Sat, Mar 13")
  expect tab.count(css("dialog")) == 0
  expect verdict_on(tab) == "Move by 5:59 AM on Sat, Mar 13"
  expect (tab.value("Return date"), tab.value("Return time")) == ("2027-03-13", "06:30")
}

test "the calendar begins at her arrival, or else now" {
  tab = open_at("2027-03-09 10:20")
  enter(tab, "Arrival", "2027-04-12 14:40")
  tab.click("Campus calendar")
  expect tab.texts(css("dialog .date, dialog td b"))[..2] == ["Wed, Apr 21", "Crane lift"]
  tab.click("Close")

  tab.type("Arrival date", "")
  tab.click("Campus calendar")
  expect tab.texts(css("dialog .date, dialog td b"))[..2] == ["Thu, Mar 11", "River wall work"]
}
