// Several notices on one pole. It's 6 PM on Tuesday, March 9, in the Stadium lot.
import test_tabs { BrowserTab, css, open_tab }
import ./driver {
  correct_notice, enter, hang_notice, notices, open_apart, open_at, pass_on, take_notice_down,
  ticket, verdict_on,
}

with test_tabs

const early = "7:00 PM today to 8:00 PM today"
const late = "10:00 PM today to 11:00 PM today"

fn expect_open_between(tab: BrowserTab) {
  enter(tab, "Arrival", "2027-03-09 20:00")
  tab.click("30 min")
  expect verdict_on(tab) == "Yes, you can park"
  expect tab.is_visible("Running late? You could stay until 9:59 PM today.")
}

test "a second notice leaves the first in force, and the lot open between them" {
  tab = open_at("2027-03-09 18:00")
  hang_notice(tab, "19:00", "20:00")
  hang_notice(tab, "22:00", "23:00")
  expect verdict_on(tab) == "Move by 6:59 PM today"
  expect tab.texts(css(".decides .when")) == ["Tue, Mar 9", "7:00 PM – 8:00 PM"]
  expect_open_between(tab)

  take_notice_down(tab)
  tab.click("Now")
  tab.click("2 hr")
  expect verdict_on(tab) == "Yes, you can park"
  expect tab.is_visible("Running late? You could stay until 9:59 PM today.")
}

test "two tabs' notices are both kept, and aren't joined" {
  tabs = [open_at("2027-03-09 18:00"), open_tab("/")]
  hang_notice(tabs[0], "19:00", "20:00")
  hang_notice(tabs[1], "22:00", "23:00")
  tabs[each(0, 1)].click("I've parked here")
  for tab in tabs {
    expect notices(tab) == [early, late]
    tab.reload()
    expect notices(tab) == [early, late]
    expect ticket(tab)[1] == "Your car is in the Stadium lot. Move it by 6:59 PM today."
    expect_open_between(tab)
  }

  take_notice_down(tabs[each(0, 1)])
  for tab in tabs {
    expect ticket(tab)[0] == "2 hr left" and notices(tab) == [late]
  }
}

test "notices are listed earliest first, may overlap, and are one if their times are the same" {
  tab = open_at("2027-03-09 18:00")
  expect notices(tab).is_empty()
  for (from, until) in [
    ("22:00", "23:00"), ("19:00", "22:30"), ("19:00", "20:00"), ("22:00", "23:00"),
  ] {
    hang_notice(tab, from, until)
  }

  expect notices(tab) == [early, "7:00 PM today to 10:30 PM today", late]
  expect tab.count(css(".decides")) == 1
  take_notice_down(tab, place: 2)
  expect notices(tab) == [early, late]
}

test "a correction changes one notice alone" {
  tab = open_at("2027-03-09 18:00")
  hang_notice(tab, "19:00", "20:00")
  hang_notice(tab, "22:00", "23:00")
  correct_notice(tab, 1, "19:00", "20:00")
  expect notices(tab) == [early, late]
  correct_notice(tab, 2, "18:30", "18:45")
  expect notices(tab) == ["6:30 PM today to 6:45 PM today", early]
  expect verdict_on(tab) == "Move by 6:29 PM today"
  correct_notice(tab, 1, "19:00", "20:00")
  expect notices(tab) == [early]
}

test "a notice that was saved while a pole held just one still closes its lot" {
  tab = open_at("2027-03-09 18:00")
  sighting = `{"plates":["commuters","evenings"],"notice":{"from":30076980,"until":30077040}}`
  stay = `{"arrive":30076920,"back":30077040,"gap":{"from":0,"until":0}}`
  survey = `{"seen":[["stadium",` + sighting + `],["garage",{"plates":[]}]]}`
  car = `{"lot":"stadium","survey":` + survey + `,"permit":"visitor","stay":` + stay + `}`
  tab.store(
    :local,
    "parking",
    `{"permit":"visitor","parked":` + car + `,"edition":3,"fresh_start":2}`,
  )
  tab.reload()
  expect ticket(tab)[0] == "59 min left" and notices(tab) == [early]
  hang_notice(tab, "22:00", "23:00")
  tab.reload()
  expect notices(tab) == [early, late]
}

// Both tabs are left with the early notice, and no car.
fn after_a_stay() -> (BrowserTab, BrowserTab) {
  (first, second) = (open_at("2027-03-09 18:00"), open_tab("/"))
  first.click("I've parked here")
  hang_notice(first, "19:00", "20:00")
  first.click("I've left")
  (first, second)
}

test "a notice that she took down doesn't come back, though that tab was reloaded" {
  (first, second) = after_a_stay()
  take_notice_down(first)
  first.reload()
  first.click("I've parked here")
  for tab in [first, second] {
    expect notices(tab).is_empty() and ticket(tab)[0] == "2 hr left"
  }
}

test "a notice that she corrected doesn't come back from a tab where she had copied it too" {
  tabs = [open_at("2027-03-09 18:00"), open_tab("/")]
  for tab in tabs { hang_notice(tab, "19:00", "20:00") }
  correct_notice(tabs[0], 1, "22:00", "23:00")
  tabs[each(0, 1)].click("I've parked here")
  for tab in tabs { expect notices(tab) == [late] }
}

test "a notice that she has hung again isn't lost to an earlier taking down" {
  (first, second) = after_a_stay()
  take_notice_down(first)
  hang_notice(second, "19:00", "20:00")
  first.click("I've parked here")
  for tab in [first, second] {
    expect notices(tab) == [early] and ticket(tab)[0] == "59 min left"
  }
}

test "a tab that slept through a notice's taking down doesn't bring it back" {
  first = open_at("2027-03-09 18:00")
  first.click("I've parked here")
  hang_notice(first, "19:00", "20:00")
  asleep = open_apart(first)

  take_notice_down(first)
  first.click("I've left")
  first.reload()
  first.click("I've parked here")
  pass_on(first, asleep)
  expect notices(asleep).is_empty() and ticket(asleep)[0] == "2 hr left"
}

test "a notice can be taken down and hung again when the browser can't save" {
  tab = open_at("2027-03-09 18:00")
  tab.click("I've parked here")
  hang_notice(tab, "19:00", "20:00")
  is_full_early = each(true, false)
  tab.set_storage_full(is_full_early)
  take_notice_down(tab)
  expect ticket(tab)[0] == "2 hr left"
  tab.set_storage_full(true)
  hang_notice(tab, "19:00", "20:00")
  expect ticket(tab)[0] == "59 min left"
}

test "taking down a notice leaves one with the same times in another lot" {
  tab = open_at("2027-03-09 18:00")
  tab.click("I've parked here")
  hang_notice(tab, "19:00", "20:00")
  tab.click("Garage")
  hang_notice(tab, "19:00", "20:00")
  take_notice_down(tab)
  expect notices(tab).is_empty() and ticket(tab)[0] == "59 min left"
}

fn first_draft(tab: BrowserTab) -> List<Text> {
  tab.click("Closure")
  fields = ["Closing date", "Closing time", "Opening date", "Opening time"].map(it => tab.value(it))
  tab.click("Cancel")
  fields
}

test "a new notice starts at the hour after her arrival, or else after now" {
  tab = open_at("2027-03-09 10:20")
  enter(tab, "Arrival", "2027-04-12 14:40")
  expect first_draft(tab) == ["2027-04-12", "15:00", "2027-04-12", "19:00"]
  tab.type("Arrival date", "")
  expect first_draft(tab) == ["2027-03-09", "11:00", "2027-03-09", "15:00"]
}
