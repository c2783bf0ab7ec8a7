import test_tabs { BrowserTab, css, open_tab }
import ./driver {
  cut_short, hang_notice, hours_on, is_example, notices, open_at, open_example, park_in, pole,
  saved_text, set_hours, take_notice_down, ticket, toggle_sign, verdict_on, whole_stay,
}
import ./rules/examples { Example }

with test_tabs

const before_the_game = "Move by 5:59 AM on Sat, Mar 13"

test "examples can be tried without losing the driver's own stay" {
  tab = open_at("2027-03-09 10:00")
  tab.click("Garage")
  open_example(tab)
  expect verdict_on(tab) == before_the_game
  expect tab.is_checked("Stadium") and tab.is_checked("Commuter")

  tab.click("Try a tricky one")
  tab.click("The right permit, the wrong day")
  expect verdict_on(tab) == "Move by 12:59 PM on Wed, Mar 17"

  tab.click("Back to my own stay")
  expect tab.is_visible("Garage lot · No permit · 2 hr from 10:00 AM today")
  expect not is_example(tab)
}

test "a permit that's tried in an example isn't remembered as the driver's" {
  tab = open_at("2027-03-09 10:00")
  tab.click("Resident")
  open_example(tab)
  tab.click("Game pass")
  tab.reload()
  expect tab.is_checked("Resident")
}

test "an example can't be parked, whether or not a car is tracked" {
  tab = open_at("2027-03-09 10:00")
  is_tracking = each(false, true)
  if is_tracking {
    tab.click("Garage")
    tab.click("I've parked here")
  }

  open_example(tab)
  tab.click("Now")
  tab.click("2 hr")
  expect verdict_on(tab) == "Yes, you can park"
  expect not tab.is_visible("I've parked here") and not tab.is_visible("Track this stay instead")

  if is_tracking { return }
  tab.click("Back to my own stay")
  expect tab.is_visible("Stadium lot · No permit · 2 hr from 10:00 AM today")
  expect verdict_on(tab) == "No, not here"
}

// The buttons are found by their place, so one that's added later is tried too.
fn press_each_button(tab: BrowserTab) {
  for label in tab.texts(css("#answer button")) { tab.click(label) }
  if tab.count(css(".offer")) > 0 {
    tab.click(css(".outcome ul:first-of-type li:first-child .offer"))
  }
}

test "whatever she does in an example, her own page and what's saved stay as they were" {
  set_time_limit(120s)
  tab = open_at("2027-03-09 10:00")
  tab.click("Resident")
  tab.click("Maple Hall")
  if each(false, true) { tab.click("I've parked here") }
  (own_page, saved) = (tab.screen(), saved_text(tab))

  tab.click("Try a tricky one")
  tab.click(each(Example.all).title)
  for label in ["Now", "2 hr", "Accessible", "Maple Hall", "1 day"] {
    tab.click(label)
    press_each_button(tab)
    expect saved_text(tab) == saved
  }

  tab.click("Maple Hall")
  hang_notice(tab, "11:00", "12:00")
  toggle_sign(tab, "Meter")
  tab.click("Back to my own stay")
  expect tab.screen() == own_page and saved_text(tab) == saved
}

test "a notice is hung, corrected and taken down in an example, and her own like it stays" {
  tab = open_at("2027-03-09 18:00")
  hang_notice(tab, "2027-03-12 20:00", "2027-03-12 21:00")
  open_example(tab)
  expect verdict_on(tab) == before_the_game
  hang_notice(tab, "2027-03-12 20:00", "2027-03-12 21:00")
  expect verdict_on(tab) == "Move by 7:59 PM on Fri, Mar 12"

  times = "8:00 PM on Fri, Mar 12 to 9:00 PM on Fri, Mar 12"
  tab.click("Closure")
  tab.click("Correct {times}")
  tab.type("Closing time", "20:30")
  tab.click("Save the correction")
  expect verdict_on(tab) == "Move by 8:29 PM on Fri, Mar 12"
  take_notice_down(tab)
  expect verdict_on(tab) == before_the_game

  tab.click("Back to my own stay")
  expect notices(tab) == [times]
  tab.reload()
  expect notices(tab) == [times]
}

test "a sign is unticked and put back in an example, and her own pole still lacks it" {
  tab = open_at("2027-03-09 18:00")
  toggle_sign(tab, "Game days")
  open_example(tab)
  expect pole(tab).has("Game days") and not tab.has_text(css("main"), "Look again")
  toggle_sign(tab, "Game days")
  expect verdict_on(tab) == "Yes, you can park"
  tab.click("Put back")
  expect verdict_on(tab) == before_the_game

  tab.click("Back to my own stay")
  expect pole(tab) == ["Commuter permits", "Evenings"]
  expect tab.is_visible("Look again. This lot usually also has: Game days.")
}

test "an example that's chosen again starts afresh" {
  tab = open_at("2027-03-09 18:00")
  open_example(tab)
  toggle_sign(tab, "Game days")
  hang_notice(tab, "2027-03-12 20:00", "2027-03-12 21:00")
  expect pole(tab) == ["Paper notice", "Commuter permits", "Evenings"]
  open_example(tab)
  expect pole(tab) == ["Commuter permits", "Evenings", "Game days"]
  expect verdict_on(tab) == before_the_game
}

test "what another tab changes stays out of an example, and is there when she leaves it" {
  (first, second) = (open_at("2027-03-09 10:00"), open_tab("/"))
  first.click("Staff")
  open_example(first)
  second.click("Resident")
  set_hours(second, "9 AM", "1 AM")
  toggle_sign(second, "Sweeping")
  expect not pole(first).has("Sweeping") and hours_on(first) == "7 to 22"

  first.click("Back to my own stay")
  expect first.is_checked("Staff")
  expect pole(first).has("Sweeping") and hours_on(first) == "9 to 1"
  first.reload()
  expect first.is_checked("Resident")
}

test "the signs in an example aren't the driver's" {
  tab = park_in("Stadium", "18:00", "20:00")
  open_example(tab)
  toggle_sign(tab, "Evenings")
  expect not pole(tab).has("Evenings") and ticket(tab) == whole_stay
  tab.click("Show this stay")
  expect pole(tab).has("Evenings") and verdict_on(tab) == "Yes, you can park"
}

test "her notices don't bind an example, and its banner says so" {
  tab = open_at("2027-03-09 18:00")
  hang_notice(tab, "19:00", "23:00")
  tab.click("I've parked here")
  open_example(tab)
  tab.click("Now")
  tab.click("4 hr")
  expect verdict_on(tab) == "Yes, you can park" and ticket(tab) == cut_short
  expect tab.has_text(css("main"), "It doesn't use your permit, signs or notices.")
  tab.click("Show this stay")
  expect verdict_on(tab) == "Move by 6:59 PM today"
}
