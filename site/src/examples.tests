import test_tabs
import ./driver { open_at, open_example, verdict_on }

with test_tabs

test "examples can be tried without losing the driver's own stay" {
  tab = open_at("2027-03-09 10:00")
  tab.click("Garage")
  tab.click("Try a tricky one")
  tab.click("The night before a game")
  expect verdict_on(tab) == "Move by 5:59 AM on Sat, Mar 13"
  expect tab.is_checked("Stadium") and tab.is_checked("Commuter")

  tab.click("Try a tricky one")
  tab.click("The right permit, the wrong day")
  expect verdict_on(tab) == "Move by 12:59 PM on Wed, Mar 17"

  tab.click("Back to my own stay")
  expect tab.is_visible("Garage lot · No permit · 2 hr from 10:00 AM today")
  expect not tab.is_visible("Back to my own stay")
}

test "a permit that's tried in an example isn't remembered as the driver's" {
  tab = open_at("2027-03-09 10:00")
  tab.click("Resident")
  tab.click("Try a tricky one")
  tab.click("The night before a game")
  tab.click("Game pass")
  tab.reload()
  expect tab.is_checked("Resident")
}

test "an example can't be parked, whether or not a car is tracked" {
  tab = open_at("2027-03-09 10:00")
  has_car = each(false, true)
  if has_car {
    tab.click("Garage")
    tab.click("I've parked here")
  }

  open_example(tab)
  tab.click("Now")
  tab.click("2 hr")
  expect verdict_on(tab) == "Yes, you can park"
  expect not tab.is_visible("I've parked here") and not tab.is_visible("Track this stay instead")

  if has_car { return }
  tab.click("Back to my own stay")
  expect tab.is_visible("Stadium lot · No permit · 2 hr from 10:00 AM today")
  expect verdict_on(tab) == "No, not here"
}
