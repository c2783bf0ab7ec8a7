// The browser keeps one set of signs and notices, for every tab, whether or not a car is parked.
import test_tabs { open_tab, wait }
import ./driver {
  enter, hang_notice, notices, open_apart, open_at, open_example, pass_on, pole, saved_text,
  set_hours, ticket, toggle_sign, verdict_on, wake,
}

with test_tabs

test "a notice outlasts every reload until it has ended" {
  set_time_limit(120s)
  tab = open_at("2027-03-09 18:00")
  has_parked = each(true, false)
  if has_parked { tab.click("I've parked here") }
  hang_notice(tab, "19:00", "2027-03-12 17:00", lot: "Stadium")
  if has_parked { tab.click("I've left") }
  tab.reload()
  expect verdict_on(tab) == "Move by 6:59 PM today"
  tab.close()

  wait(48h)
  thursday = open_tab("/")
  expect verdict_on(thursday) == "No, not here"
  wait(24h)
  thursday.reload()
  expect verdict_on(thursday) == "Yes, you can park" and notices(thursday).is_empty()
  expect pole(thursday) == ["Commuter permits", "Evenings", "Game days"]
}

test "a notice from a tab that's closed or asleep counts at once, and stays while she's parked" {
  set_time_limit(120s)
  tab = open_at("2027-03-09 18:00")
  other = open_apart(tab)
  hang_notice(other, "19:00", "20:00")
  pass_on(other, tab)
  if each(true, false) { other.close() }
  for label in ["4 hr", "I've parked here"] { tab.click(label) }
  expect ticket(tab)[0] == "59 min left"

  wait(2h + 30m)
  tab.reload()
  expect ticket(tab)[0] == "Time's up" and notices(tab) == ["7:00 PM today to 8:00 PM today"]
}

test "signs that are ticked in two other tabs count in a third, before parking and after" {
  set_time_limit(120s)
  tabs = [open_at("2027-03-09 18:00"), open_tab("/"), open_tab("/")]
  toggle_sign(tabs[1], "No overnight")
  toggle_sign(tabs[2], "Sweeping")
  enter(tabs[0], "Return", "2027-03-10 06:30")
  expect verdict_on(tabs[0]) == "Move by 2:59 AM tomorrow"
  tabs[0].click("I've parked here")
  expect verdict_on(tabs[0]) == "Move by 2:59 AM tomorrow"

  open_example(tabs[0])
  toggle_sign(tabs[0], "Evenings")
  tabs[0].click("Back to my own stay")
  for _ in 0..2 {
    for tab in tabs {
      expect pole(tab) == ["Commuter permits", "Evenings", "Game days", "No overnight", "Sweeping"]
      tab.reload()
    }
  }
}

test "a sign that she has corrected doesn't come back from a tab that slept" {
  first = open_at("2027-03-19 19:00")
  first.click("I've parked here")
  toggle_sign(first, "Weekends")
  second = open_apart(first)

  toggle_sign(first, "Weekends")
  first.click("I've left")
  first.reload()
  for label in ["14 hr", "I've parked here"] { first.click(label) }
  if each(true, false) { pass_on(first, second) } else { wake(second, first) }
  expect pole(second) == ["Commuter permits", "Evenings", "Game days"]

  toggle_sign(second, "Sweeping")
  pass_on(second, first)
  for tab in [first, second] {
    expect pole(tab) == ["Commuter permits", "Evenings", "Game days", "Sweeping"]
    expect ticket(tab)[1] == "Your car is in the Stadium lot. Move it by 6:59 AM tomorrow."
  }
}

test "loading clears a notice from the minute that it ends, and nothing else does" {
  tab = open_at("2027-03-09 18:00")
  hang_notice(tab, "17:00", "18:10")
  hang_notice(tab, "17:00", "18:11")
  wait(10m)
  for label in ["Garage", "I've parked here", "I've left", "Stadium"] { tab.click(label) }
  tab.hide()
  tab.show()
  expect notices(tab).size == 2
  for it in [open_tab("/"), tab] { expect notices(it) == ["5:00 PM today to 6:11 PM today"] }
}

// The car has been at the Stadium since 6 PM on March 9, with a notice from 7 PM.
const last_release = `{"permit":"staff","parked":{"lot":"stadium","survey":{"seen":[`
  + `["stadium",{"stet_version":2,"plates":["commuters","evenings","game_days","sweeping"],`
  + `"notices":[{"from":30076980,"until":30077040}]}],`
  + `["garage",{"stet_version":2,"plates":["meter","garage_rate"],"notices":[]}]]},`
  + `"permit":"staff","stay":{"arrive":30076920,"back":30077040,"gap":{"from":0,"until":0}}},`
  + `"edition":5,"fresh_start":2,`
  + `"taken_down":[{"lot":"stadium","span":{"from":30077160,"until":30077220}}],`
  + `"hours":{"from":9,"until":1,"is_away":false}}`

test "the signs that were saved with a car are hers, and outlast it" {
  tab = open_at("2027-03-09 18:00")
  tab.store(:local, "parking", last_release)
  tab.reload()
  expect ticket(tab)[0] == "59 min left"
  tab.click("I've left")
  tab.reload()
  expect tab.is_checked("Staff") and tab.value("Each day from") == "9"
  expect pole(tab) == ["Paper notice", "Commuter permits", "Evenings", "Game days", "Sweeping"]
  expect notices(tab) == ["7:00 PM today to 8:00 PM today"]
  tab.click("Garage")
  expect pole(tab) == ["Meter", "Garage rate"]
}

// The car is as above, but she has tracked it again, until 10 PM.
const this_release = `{"stet_version":2,"permit":"staff","survey":{"seen":[`
  + `["stadium",{"stet_version":2,"plates":["commuters","evenings","game_days","sweeping"],`
  + `"notices":[{"from":30076980,"until":30077040}]}]]},`
  + `"car":{"lot":"stadium","permit":"staff",`
  + `"stay":{"arrive":30076920,"back":30077160,"gap":{"from":0,"until":0}},`
  + `"visit":{"lot":"stadium","first":30076920,"last":30076979}},`
  + `"hours":{"from":9,"until":1,"is_away":false}}`

test "this release saves just this text, and opens it" {
  tab = open_at("2027-03-09 18:00")
  set_hours(tab, "9 AM", "1 AM")
  toggle_sign(tab, "Sweeping")
  hang_notice(tab, "19:00", "20:00")
  for label in ["Staff", "I've parked here", "4 hr", "Track this stay instead"] { tab.click(label) }
  expect saved_text(tab) == this_release

  before = tab.screen()
  tab.reload()
  expect ticket(tab)[0] == "59 min left" and tab.screen() == before
}
