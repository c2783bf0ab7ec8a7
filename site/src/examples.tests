import test_tabs { BrowserTab, css }
import ./driver { hang_notice, open_at, open_example, toggle_sign, verdict_on }
import ./rules/examples { Example }

with test_tabs

test "examples can be tried without losing the driver's own stay" {
  tab = open_at("2027-03-09 10:00")
  tab.click("Garage")
  tab.click("Try a tricky one")
  tab.click("The night before a game")
  expect verdict_on(tab) == "Move by 5:59 AM on Sat, Mar 13"
  expect tab.is_checked("Stadium") and tab.is_checked("Commuter")

  tab.click("Try a tricky one")
  tab.click("The right permit, the wrong day")
  expect verdict_on(tab) == "Move by 12:59 PM on Wed, Mar 17"

  tab.click("Back to my own stay")
  expect tab.is_visible("Garage lot · No permit · 2 hr from 10:00 AM today")
  expect not tab.is_visible("Back to my own stay")
}

test "a permit that's tried in an example isn't remembered as the driver's" {
  tab = open_at("2027-03-09 10:00")
  tab.click("Resident")
  tab.click("Try a tricky one")
  tab.click("The night before a game")
  tab.click("Game pass")
  tab.reload()
  expect tab.is_checked("Resident")
}

test "an example can't be parked, whether or not a car is tracked" {
  tab = open_at("2027-03-09 10:00")
  has_car = each(false, true)
  if has_car {
    tab.click("Garage")
    tab.click("I've parked here")
  }

  open_example(tab)
  tab.click("Now")
  tab.click("2 hr")
  expect verdict_on(tab) == "Yes, you can park"
  expect not tab.is_visible("I've parked here") and not tab.is_visible("Track this stay instead")

  if has_car { return }
  tab.click("Back to my own stay")
  expect tab.is_visible("Stadium lot · No permit · 2 hr from 10:00 AM today")
  expect verdict_on(tab) == "No, not here"
}

// The buttons are found by their place, so one that's added later is tried too.
fn press_each_button(tab: BrowserTab) {
  for label in tab.texts(css("#answer button")) { tab.click(label) }
  if tab.count(css(".offer")) > 0 {
    tab.click(css(".outcome ul:first-of-type li:first-child .offer"))
  }
}

test "whatever she does in an example, her own page and what's saved stay as they were" {
  set_time_limit(120s)
  tab = open_at("2027-03-09 10:00")
  tab.click("Resident")
  tab.click("Maple Hall")
  if each(false, true) { tab.click("I've parked here") }
  (own_page, saved) = (tab.screen(), tab.stored(:local, "parking"))

  tab.click("Try a tricky one")
  tab.click(each(Example.all).title)
  for label in ["Now", "2 hr", "Accessible", "Maple Hall", "1 day"] {
    tab.click(label)
    press_each_button(tab)
    expect tab.stored(:local, "parking") == saved
  }

  tab.click("Maple Hall")
  hang_notice(tab, "11:00", "12:00")
  toggle_sign(tab, "Meter")
  tab.click("Back to my own stay")
  expect tab.screen() == own_page and tab.stored(:local, "parking") == saved
}
