// The night on which the clocks go forward.
import test_tabs { BrowserTab, css }
import ./driver { enter, open_in, verdict_on }

with test_tabs

// It's 10:30 PM on Saturday, March 13, and that night 3:00 follows 1:59.
fn open_in_chicago() -> BrowserTab { open_in("America/Chicago", "2027-03-14 04:30") }

test "back in four hours is four real hours, which end after the lot does" {
  tab = open_in_chicago()
  tab.click("Library")
  tab.click("4 hr")
  expect verdict_on(tab).starts_with("Move by") and tab.value("Return time") == "03:30"
  expect tab.is_visible("Library lot · No permit · 4 hr from 10:30 PM today")
}

test "the meter is paid until she's really back, and not for the hour that's skipped" {
  tab = open_in_chicago()
  tab.click("Garage")
  tab.click("4 hr")
  expect verdict_on(tab) == "Pay until 3:30 AM tomorrow"
  expect tab.is_visible("That's $6.00 for 4 hr on the meter.")
}

test "a time that the clocks skip gets no answer" {
  tab = open_in_chicago()
  tab.click("Library")
  enter(tab, each("Arrival", "Return"), "2027-03-14 {each("02:00", "02:59")}")
  expect verdict_on(tab) == "Check your times"
  expect tab.is_visible("The clocks go forward that night, and skip that time.")
}
